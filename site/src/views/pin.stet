import ../choosing { Origin }
import ../inspection
import ../wording/defect_words { family_of, title }

// A defect's number, as a button that chooses it.
pub view Pin(index: Size, origin: Origin, ...button) {
  found = inspection.findings.defects.get(index) else return
  <button
    class="plain pin family-{family_of(found.kind).name}"
    aria-label="Defect {index + 1}: {title(found)}"
    aria-pressed={inspection.chosen == :defect(index)}
    on.click={choosing.choose(:defect(index), origin)}
    ...
  >
    "{index + 1}"
  </button>
}
