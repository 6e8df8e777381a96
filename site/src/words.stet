// All that the page says. Its translations are in site/catalogs.
import messages

pub table Say                  | text: Literal? {
  title                        | `Teak Log Sale Tally`

  // The picture of a trunk.
  picture_of(name: Text)       | `Drawing of {name}`
  grade(letter: Text)          | `Grade {letter}`
  waste                        | `Waste`
  slight_bend                  | `Slight bend`
  sharp_bend                   | `Sharp bend`
  surface_rot                  | `Surface rot`
  heart_rot                    | `Heart rot`
  logs_length(length: Text)    | `{length} of logs`
  sawdust_length(length: Text) | `{length} of saw cuts`
  waste_length(length: Text)   | `{length} of waste`
}

pub Say is translated
