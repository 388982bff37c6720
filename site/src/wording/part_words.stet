// What the page says beside a part's volume, or in its place.
import ../parts/parts { Figure }

pub table remark(figure: Figure) -> Str? {
  :given(_, false)          => none
  :given(_, true)           => "Shares space with another part"
  :withheld(:shared_shell)  => "Shares a shell with another part"
  :withheld(:not_closed)    => "Not closed"
  :withheld(:line_left_out) => "Has a line left out"
  :withheld(:defect)        => "Has a defect"
  :withheld(:only_hollows)  => "Only a hollow in another part"
  :withheld(:too_hollow)    => "More hollow than solid"
}
