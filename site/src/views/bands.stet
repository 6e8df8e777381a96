// The list of the lengths that the buyer accepts, which are the columns of the price table.
import ../rules/prices { Band, Length, PriceTable }
import ../store
import ../wording { band_range }
import ../words { say }
import ./number_fields { NumberDraft, NumberField, read_or_refuse }
import ./row_buttons { AddButton, RemoveButton }
import ./row_keys { RowKeys }
import ./text_fields { refuse }

var keys = RowKeys()

pub view Bands(sheet: PriceTable) {
  <section class="card entries">
    <h3>{say(:bands)}</h3>
    <p>{say(:bands_hint)}</p>
    <div class="entry headings"><span>{say(:shortest)}</span><span>{say(:longest)}</span></div>
    <ul tabindex="-1">
      for column, band in sheet.bands key @keys.of(column) {
        <BandEntry sheet={sheet} column={column} band={band}/>
      }
    </ul>
    <NewBand sheet={sheet}/>
    step = store.terms.scaling.length.step
    for band in sheet.bands if not band.has_multiple_of(step) key band.shortest {
      <div class="alert warning">{say(:band_unreachable(band_range(band), step))}</div>
    }
  </section>
}

fn band_or_refuse(sheet: PriceTable, shortest: Length, longest: Length, column: Size?) -> Band? {
  if shortest <= longest and not sheet.overlaps(Band { shortest, longest }, except: column) {
    return Band { shortest, longest }
  }

  refuse(if shortest > longest { :band_backward } else { :bands_overlap })
  none
}

view BandEntry(sheet: PriceTable, column: Size, band: Band) {
  fn change(shortest: Length, longest: Length) {
    changed = band_or_refuse(sheet, shortest, longest, column) else return
    store.change_prices(it => it.change_band(column, changed))
    if store.terms.prices.column_for(shortest) is some(to) { @keys.move(column, to) }
  }

  // An end that's moved past the other takes it along, so they can be typed in either order.
  <li class="entry">
    <NumberField
      quantity={:length}
      label={say(:shortest_of_band(column + 1))}
      number={band.shortest}
      on.enter={change(value, max(value, band.longest))}
    />
    <NumberField
      quantity={:length}
      label={say(:longest_of_band(column + 1))}
      number={band.longest}
      on.enter={change(min(value, band.shortest), value)}
    />
    <RemoveButton
      label={say(:remove_band(band_range(band)))}
      on.remove={store.change_prices(it => it.remove_band(column))}
    />
  </li>
}

view NewBand(sheet: PriceTable) {
  var from = ""
  var to = ""

  fn submit() {
    shortest = read_or_refuse(:length, say(:new_shortest), @from) else return
    longest = read_or_refuse(:length, say(:new_longest), if @to.is_blank() { @from } else { @to })
      else return
    band = band_or_refuse(sheet, shortest, longest, none) else return
    store.change_prices(it => it.add_band(band))
    (@from, @to) = ("", "")
  }

  <form class="entry" on.submit={submit()}>
    <NumberDraft quantity={:length} label={say(:new_shortest)} text={edit @from}/>
    <NumberDraft quantity={:length} label={say(:new_longest)} text={edit @to}/>
    <AddButton label={say(:add_band)}/>
  </form>
}
