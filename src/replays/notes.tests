// The notebook of what the regulars' hands did.
import ./replay { replay }

test "the notebook is blank until a light has changed, and then has this light's hands too" {
  typed: List<Str> = ["notes", "", "notes", "bid 620", "", "notes"]
  expect replay(3, typed[..each(1, 3)])
    .last_reply()
    .starts_with("Your notebook is blank until a light has changed.\n")
  expect replay(3, typed).last_reply() == """
    The nurse:
       -62  takes her own pulse, rings her bell
       now  clicks a pen, rings her bell
    The courier:
       +29  thumps his radio, shakes a parcel
       now  shakes a parcel, cracks his knuckles
    The actuary:
       +43  adjusts his right trouser clip, polishes his spectacles
       now  winds his watch, adjusts his left trouser clip
    > Say 510 or more, "nonsense" or "utter nonsense".
    """
}
