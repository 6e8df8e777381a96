// All that the page says. Its translations are in site/catalogs.
import messages

pub table Say                  | text: Literal? {
  title                        | `Teak Log Sale Tally`
  undo                         | `Undo`
  redo                         | `Redo`

  // The picture of a trunk.
  picture_of(name: Text)       | `Drawing of {name}`
  grade(letter: Text)          | `Grade {letter}`
  waste                        | `Waste`
  slight_bend                  | `Slight bend`
  sharp_bend                   | `Sharp bend`
  surface_rot                  | `Surface rot`
  heart_rot                    | `Heart rot`
  logs_length(length: Text)    | `{length} of logs`
  sawdust_length(length: Text) | `{length} of saw cuts`
  waste_length(length: Text)   | `{length} of waste`

  // The workbench.
  tools                        | `What a press on the trunk does`
  cut_tool                     | `Cut`
  cutting_hint                 | `Drag a red mark to move a cut, or press on the wood to add one.`
  marking_hint                 | `Drag along the trunk to mark where it is.`
  cut_number(number: Int)      | `Cut {number}`
  take_away_cut(number: Int)   | `Take away cut {number}`
}

pub Say is translated
