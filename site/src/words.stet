// All that the page says. Its translations are in site/catalogs.
import messages

pub table Say                                | text: Literal? {
  title                                      | `Teak Log Sale Tally`
  undo                                       | `Undo`
  redo                                       | `Redo`
  screens                                    | `Screens`
  unreadable                                 | `The sale that was saved here can't be read, so this is the example.`
  changed_elsewhere                          | `The sale was changed in another tab, so your last change wasn't made.`

  // The picture of a trunk.
  picture_of(name: Text)                     | `Drawing of {name}`
  grade(letter: Text)                        | `Grade {letter}`
  rejected                                   | `Rejected`
  waste                                      | `Waste`
  still_to_cut                               | `Still to cut`
  slight_bend                                | `Slight bend`
  sharp_bend                                 | `Sharp bend`
  surface_rot                                | `Surface rot`
  heart_rot                                  | `Heart rot`
  logs_length(length: Text)                  | `{length} of logs`
  sawdust_length(length: Text)               | `{length} of saw cuts`
  waste_length(length: Text)                 | `{length} of waste`

  // The workbench.
  tools                                      | `What a press on the trunk does`
  cut_tool                                   | `Cut`
  cutting_hint                               | `Drag a red mark to move a cut, or press on the wood to add one. While a mark is held or selected, green bars show where it would pay best.`
  marking_hint                               | `Drag along the trunk to mark where it is.`
  cut_number(number: Int)                    | `Cut {number}`
  take_away_cut(number: Int)                 | `Take away cut {number}`

  // Typed numbers.
  number_needed(field: Text, least: Text, most: Text, unit: Text) | `{field}: type a number from {least} to {most} ({unit}).`

  // Girths.
  girths                                     | `Girths`
  girths_hint                                | `Tape the trunk at both ends, and wherever its shape changes.`
  from_butt                                  | `From the butt`
  girth                                      | `Girth`
  butt                                       | `Butt`
  top                                        | `Top`
  trunk_length                               | `Length of the trunk`
  place_of_girth(number: Int)                | `Place of girth {number}`
  girth_at(place: Text)                      | `Girth at {place}`
  remove_girth(place: Text)                  | `Remove the girth at {place}`
  new_girth_place                            | `Place of a new girth`
  new_girth                                  | `New girth`
  add_girth                                  | `Add this girth`
  girths_out_of_order                        | `A measurement has to stay between the ones above and below it.`

  // Defects.
  defects                                    | `Bends and rot`
  defects_hint                               | `A log takes the grade of the worst one that lies in it, even partly.`
  kind                                       | `Kind`
  from                                       | `From`
  to                                         | `To`
  kind_of_defect(number: Int)                | `Kind of defect {number}`
  start_of_defect(number: Int)               | `Start of defect {number}`
  end_of_defect(number: Int)                 | `End of defect {number}`
  remove_defect(number: Int)                 | `Remove defect {number}`
  new_defect_kind                            | `Kind of a new defect`
  new_defect_start                           | `Start of a new defect`
  new_defect_end                             | `End of a new defect`
  add_defect                                 | `Add this defect`
  defect_off_trunk(length: Text)             | `A defect has to end after it starts, and within the trunk's {length}.`

  // Cuts.
  cuts                                       | `Cuts`
  cuts_hint                                  | `Type one to the centimetre.`
  place_of_cut(number: Int)                  | `Place of cut {number}`
  remove_cut(number: Int)                    | `Remove cut {number}`
  new_cut                                    | `Place of a new cut`
  add_cut                                    | `Add this cut`
  cut_off_trunk(length: Text)                | `A cut has to be inside the trunk's {length}, where there isn't one already.`

  // Trunks.
  trunks                                     | `Trunks`
  trunk                                      | `Trunk`
  add_trunk                                  | `Add a trunk`
  new_trunk                                  | `A new trunk`
  new_trunk_hint                             | `Start with its two ends. You can add more girths afterward.`
  name                                       | `Name`
  length                                     | `Length`
  butt_girth                                 | `Girth at the butt`
  top_girth                                  | `Girth at the top`
  add                                        | `Add`
  cancel                                     | `Cancel`
  trunk_name                                 | `Name of the trunk`
  trunk_name_needed                          | `Give the trunk a name that no other trunk has.`
  remove_trunk                               | `Remove this trunk`
  trunk_removed(name: Text)                  | `{name} was removed. Undo brings it back.`
  lost_beyond_top(name: Text)                | `{name} lost what was marked beyond its new top. Undo brings it back.`
  no_trunks                                  | `No trunks yet`
  no_trunks_hint                             | `Add a trunk with its length and its girth at each end, and it will be drawn here.`

  // Proposals.
  best_cuts_at                               | `Best cuts at steps of`
  best_cuts_picture                          | `Drawing of the best cuts`
  searching                                  | `Searching…`
  use_these_cuts                             | `Use these cuts`
  best_gains(price: Text, gain: Text)        | `{price}, which is {gain} more than your cuts.`
  already_best                               | `Your cuts are as good as any at these steps.`
  better_than_steps(price: Text)             | `Your cuts beat the best at these steps, which would fetch {price}.`
  nothing_sells                              | `No cuts at these steps give a log that the buyer has a price for.`
  best_gains_after_costs(worth: Text, gain: Text) | `{worth} after costs, which is {gain} more than your cuts.`
  better_after_costs(worth: Text)            | `Your cuts beat the best at these steps, which would leave {worth} after costs.`
  nothing_pays                               | `No cuts at these steps would fetch more than they cost to saw, load and haul.`

  // The offer.
  offer_against_logs                         | `The offer against the logs`
  offer                                      | `The offer`
  worth_as_marked(logs: Int, volume: Text)   | `{logs, plural, one {Your # log} other {Your # logs}} as marked, {volume}`
  worth_at_best                              | `With the best cuts`
  no_logs_to_compare                         | `There are no priced logs to check an offer against yet.`
  no_offer                                   | `Type in the offer to check it.`
  offer_short(gap: Text, percent: Int)       | `The offer is {gap} short. It pays {percent}% of what these logs are worth.`
  offer_exact                                | `The offer is just what these logs are worth.`
  offer_over(gap: Text)                      | `The offer is {gap} more than these logs are worth.`
  short_after_costs(gap: Text, percent: Int) | `The offer is {gap} short. It pays {percent}% of what these logs are worth after costs.`
  exact_after_costs                          | `The offer is just what these logs are worth after costs.`
  over_after_costs(gap: Text)                | `The offer is {gap} more than these logs are worth after costs.`
  unpriced(pieces: Int)                      | `{pieces, plural, one {# piece has} other {# pieces have}} no price in the table.`
  uncut_wood(length: Text)                   | `{length} of wood is still to cut, and isn't counted.`
  left_behind(logs: Int)                     | `{logs, plural, one {# log costs more to load and haul than it fetches, and is left behind.} other {# logs cost more to load and haul than they fetch, and are left behind.}}`
  losing_trunks(trunks: Int)                 | `{trunks, plural, one {# trunk costs more than it fetches.} other {# trunks cost more than they fetch.}}`
  better_cuts_add(gain: Text)                | `Better cuts would add {gain}.`
  use_all_best_cuts                          | `Use the best cuts on every trunk`
  steps_miss(step: Int, lengths: Text)       | `Steps of {step} cm miss logs of {lengths}, so finer steps may fetch more.`
  and_last(others: Text, last: Text)         | `{others} and {last}`
  use_step(step: Int)                        | `Use steps of {step} cm`

  // The table of logs.
  pieces                                     | `Pieces of this trunk`
  number_column                              | `No.`
  span_column                                | `From–to, m`
  sawn_column                                | `Sawn, m`
  length_column                              | `Paid, m`
  mean_column                                | `Mean Ø, cm`
  diameter_column                            | `Thin end Ø, cm`
  class_column                               | `Class`
  grade_column                               | `Grade`
  volume_column                              | `Volume, m³`
  rate_column                                | `Rp per m³`
  price_column                               | `Price, Rp`
  no_logs                                    | `No piece has a price yet.`
  all_left_behind                            | `No log is worth hauling.`
  too_short                                  | `Too short`
  too_long                                   | `Too long`
  between_lengths                            | `Unwanted length`
  too_thin                                   | `Too thin`
  defective                                  | `Rejected defect`
  no_price                                   | `No price`
  not_worth_hauling                          | `Not worth hauling`

  // The price table.
  buyer_screen                               | `Buyer's table`
  no_prices_yet                              | `The buyer's table has no prices yet.`
  type_prices                                | `Type them in`
  prices_title                               | `Prices per cubic metre`
  prices_hint                                | `Leave a box blank if the buyer doesn't take such logs.`
  thickness                                  | `Thin end diameter`
  and_up(size: Text)                         | `{size} and up`
  not_bought                                 | `not bought`
  no_classes                                 | `Add a class of thickness to get a row here.`
  fill_hint                                  | `Or set them all to a share of grade A:`
  share_of_best                              | `Share of the grade A price`
  fill                                       | `Fill in`

  // Classes and bands.
  classes                                    | `Classes of thickness`
  classes_hint                               | `Each class runs from its own diameter up to the next one.`
  from_diameter                              | `From a diameter of`
  name_of_class(number: Int)                 | `Name of class {number}`
  start_of_class(name: Text)                 | `Least diameter of {name}`
  remove_class(name: Text)                   | `Remove class {name}`
  new_class_name                             | `Name of a new class`
  new_class_start                            | `Diameter of a new class`
  add_class                                  | `Add this class`
  class_taken(diameter: Int)                 | `Another class already starts at {diameter} cm.`
  bands                                      | `Lengths that the buyer accepts`
  bands_hint                                 | `For one exact length, make both ends the same.`
  shortest                                   | `Shortest`
  longest                                    | `Longest`
  shortest_of_band(number: Int)              | `Shortest of band {number}`
  longest_of_band(number: Int)               | `Longest of band {number}`
  remove_band(lengths: Text)                 | `Remove the band {lengths}`
  new_shortest                               | `Shortest of a new band`
  new_longest                                | `Longest of a new band`
  add_band                                   | `Add this band`
  band_backward                              | `The shortest length can't be more than the longest.`
  band_unreachable(lengths: Text, step: Int) | `No log can count as {lengths}, since lengths are rounded to {step} cm.`
  bands_overlap                              | `A length can only be in one band.`

  // Rounding and grading.
  measuring                                  | `How the buyer rounds`
  thinner_end_hint                           | `A log is paid as a cylinder as thick as its thinner end: 0.7854 × diameter² × length.`
  mean_hint                                  | `A log is paid as a cylinder as thick as the mean of both ends: 0.7854 × mean² × length. Each end's diameter is rounded, and then so is their mean. Its class goes by its thinner end.`
  diameter                                   | `Diameter`
  volume                                     | `Volume`
  direction_for(size: Text)                  | `{size}: which way to round`
  step_for(size: Text)                       | `{size}: step to round to`
  round_down                                 | `down to`
  round_to_nearest                           | `to the nearest`
  volume_at                                  | `Volume is taken at`
  at_thinner_end                             | `the thinner end`
  at_mean                                    | `the mean of both ends`
  bark                                       | `Bark taken off the diameter`
  kerf                                       | `Width of a saw cut`
  grading                                    | `What a defect does to the grade`
  grading_hint                               | `A log with no bend or rot is grade A.`

  // Costs.
  costs                                      | `Your costs`
  costs_hint                                 | `Enter just the costs that the lump sum would spare you.`
  felling                                    | `Felling`
  sawing                                     | `Sawing`
  loading                                    | `Loading`
  hauling                                    | `Hauling`
  papers                                     | `Papers and other costs`
  per_trunk                                  | `for each trunk`
  per_cut                                    | `for each cut`
  per_log                                    | `for each log that's sold`
  per_cubic_metre                            | `for each m³ that's sold`
  per_sale                                   | `once for the sale`
  after_costs                                | `after costs`

  // The printed list.
  log_list                                   | `Log list`
  log_list_title                             | `Teak log list`
  print                                      | `Print`
  grower                                     | `Grower`
  buyer                                      | `Buyer`
  total_of(logs: Int, volume: Text)          | `{logs, plural, one {# log} other {# logs}}, {volume}`
  less_costs                                 | `Less your costs`
  count_of_trunks(trunks: Int)               | `{trunks, plural, one {# trunk} other {# trunks}}`
  count_of_cuts(cuts: Int)                   | `{cuts, plural, one {# cut} other {# cuts}}`
  count_of_logs(logs: Int)                   | `{logs, plural, one {# log} other {# logs}}`
  one_sale                                   | `1 sale`
  rounded_by_log                             | `Rounded down to the rupiah, log by log.`
  worth_after_costs                          | `Worth after costs`
  where_to_cut                               | `Where to cut`
  cut_at(places: Text)                       | `Cut at {places} m from the butt.`
  not_cut                                    | `This trunk isn't cut.`

  // Starting over.
  new_sale                                   | `New sale`
  new_sale_hint                              | `This clears the trunks and the offer. Undo brings them back, until you leave the page.`
  with_new_buyer                             | `With a blank price table`
  with_same_buyer                            | `With the same buyer's table`
  with_example                               | `With the example`
  example_notice                             | `This sale has made-up prices, as an example.`
  start_own_sale                             | `Start my own sale`
  prices_replaced                            | `I've replaced them all`
}

pub Say is translated
