// The choice to treat nearby points as one, and of how near that is.
import ../inspection { reaches }
import ../proposing
import ../wording/measures { length_text }

pub view NearbyPoints() {
  distance = length_text(reaches[inspection.reach_step])

  <div class="nearby">
    <label>
      <input
        type="checkbox"
        role="switch"
        checked={inspection.is_joining}
        on.change={inspection.set_joining(checked)}
      />
      "Treat nearby points as one"
    </label>
    <div class="reach">
      <label for="reach">"Nearby is within"</label>
      <input
        id="reach"
        type="range"
        min="0"
        max={reaches.size - 1}
        aria-valuetext={distance}
        value={inspection.reach_step}
        on.input={inspection.set_reach_step(value)}
      />
      <output for="reach">{distance}</output>
    </div>
    <small class="muted">
      if inspection.is_joining and proposing.is_on {
        "The copy's faces name one point in place of those near it. No point is removed."
      } else if inspection.is_joining {
        "{inspection.findings.joined_count.with_noun("point counts", "points count")} as another, "
        "for this check only. The file isn't changed."
      } else {
        "Because the switch is off, the distance only tells seams from gaps."
      }
    </small>
  </div>
}
