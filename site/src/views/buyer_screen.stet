// The screen on which the buyer's table is typed in.
import ../store
import ./price_grid { PriceGrid }

pub view BuyerScreen() {
  <PriceGrid sheet={store.terms.prices}/>
}
