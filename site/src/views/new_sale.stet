// Starting over, and the notice that the example's prices aren't anyone's real ones.
import icons { Icon }
import widgets/dialog
import ../rules/buyer { Buyer }
import ../rules/example { blank_prices, example_sale, has_example_prices }
import ../rules/sale { Sale }
import ../store
import ../words { say }

var is_asking = false

pub view NewSaleButton(on.start) {
  fn start(fresh: Sale) {
    store.change(it => it = copy fresh)
    store.select(0)
    @is_asking = false
    on.start()
  }

  <button class="ghost" aria-label={say(:new_sale)} on.click={@is_asking = true}>
    <Icon name={icons.file_plus}/>
    <span class="wide-only">{say(:new_sale)}</span>
  </button>
  if @is_asking {
    <dialog.Dialog aria-label={say(:new_sale)} on.close={@is_asking = false}>
      <h2>{say(:new_sale)}</h2>
      <p class="muted">{say(:new_sale_hint)}</p>
      <div class="choices">
        <button class="primary" on.click={start(Sale { terms: Buyer { prices: blank_prices() } })}>
          {say(:with_new_buyer)}
        </button>
        <button on.click={start(store.saved.with_same_buyer())}>{say(:with_same_buyer)}</button>
        <button on.click={start(example_sale())}>{say(:with_example)}</button>
        <button class="ghost" on.click={@is_asking = false}>{say(:cancel)}</button>
      </div>
    </dialog.Dialog>
  }
}

// This is printed too, so that a made-up price can't be mistaken for the buyer's.
pub view ExampleNotice() {
  if store.saved.has_made_up_prices() {
    <p class="notice">
      "{say(:example_notice)} "
      <button class="link" on.click={@is_asking = true}>{say(:start_own_sale)}</button>
      if not has_example_prices(store.terms.prices) {
        <button class="link" on.click={store.change(it => it.is_table_from_example = false)}>
          {say(:prices_replaced)}
        </button>
      }
    </p>
  }
}
