// A sentence that relates two deposits by a known phrase never passes in silence.
import ./remarks { Seen, seen }

pub const unread_notes = """
  9 is cut by postholes (14, 15 and 16).
  9 overlies the sand (layer 14).
  12 cuts down into 15.
  9 overlies all of 14.
  9 lies directly on 14.
  9 sealed 14.
  (13) Hearth. 8 seals it. Under it is 14.
  Cut 5 is beside 6.
  9 is over 2 m wide, like 14.
  9 is ash with cut bone.
  14 abuts 9.
  """

test "a statement that can't be read is in italics" {
  expect seen(unread_notes) == Seen {
    boxes: "13, 5, 9",
    italics: "cut by, overlies, cuts, overlies, lies directly on, sealed, seals, Under",
  }
}
