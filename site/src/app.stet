import icons { Icon }
import locale
import site
import widgets/tabs
import widgets/toasts
import widgets/tooltips
import ./store
import ./views/buyer_screen { BuyerScreen }
import ./views/log_list { LogListScreen }
import ./views/new_sale { ExampleNotice, NewSaleButton }
import ./views/offer { OfferPanel }
import ./views/presses
import ./views/trunks_screen { TrunksScreen }
import ./views/undo_keys
import ./words { Say, say }

const config = site.Config { base: "./" }

type Screen = trunks | buyer | log_list

var screen = Screen.trunks

// A drag can't be let go once its trunk is off the screen.
fn show(next: Screen) {
  store.drop_gesture()
  @screen = next
}

view Page() {
  fn press_key(key: KeyEvent) {
    if key.key == "Escape" { store.drop_gesture() } else { undo_keys.press(key) }
  }

  <div class="app" on.pointerup={presses.watch_for_first_half(event)} on.keydown={press_key(event)}>
    <Masthead/>
    <main>
      if store.is_unreadable {
        <p class="alert warning" role="alert">{say(:unreadable)}</p>
      }
      <ExampleNotice/>
      <OfferPanel/>
      if store.terms.prices.is_blank() and @screen != :buyer {
        <p class="alert no-prices">
          <span>
            "{say(:no_prices_yet)} "
            <button class="link" on.click={show(:buyer)}>{say(:type_prices)}</button>
          </span>
        </p>
      }
      <tabs.Panel id="screens" class="panel">
        <div class="screen">
          match @screen {
            :trunks => <TrunksScreen/>
            :buyer => <BuyerScreen/>
            :log_list => <LogListScreen/>
          }
        </div>
      </tabs.Panel>
    </main>
    <toasts.ToastList/>
    <tooltips.Tooltips/>
  </div>
}

view Masthead() {
  <header class="masthead">
    <h1><img src="./icon.svg" alt=""/>{say(:title)}</h1>
    <tabs.Tabs
      id="screens"
      class="screens"
      aria-label={say(:screens)}
      items={Screen.all}
      selected={@screen}
      on.select={show(value)}
    >
      view label(choice) {
        (icon, name) = tab_for(choice)
        <Icon name={icon}/>
        {say(name)}
      }
    </tabs.Tabs>
    <div class="actions">
      <button
        class="ghost icon"
        aria-label={say(:undo)}
        data-tip={say(:undo)}
        disabled={not store.can_undo}
        on.click={store.go_back()}
      >
        <Icon name={icons.undo_2}/>
      </button>
      <button
        class="ghost icon"
        aria-label={say(:redo)}
        data-tip={say(:redo)}
        disabled={not store.can_redo}
        on.click={store.go_forward()}
      >
        <Icon name={icons.redo_2}/>
      </button>
      <NewSaleButton on.start={show(:trunks)}/>
      <LanguageLink/>
    </div>
  </header>
}

fn tab_for(choice: Screen) -> (icons.Drawing, Say) {
  match choice {
    :trunks => (icons.ruler, :trunks)
    :buyer => (icons.table_2, :buyer_screen)
    :log_list => (icons.list_ordered, :log_list)
  }
}

// A plain host picks the language by the file's name, and Stet's own server by the query.
view LanguageLink() {
  if locale.language() == "id" {
    <a class="button ghost" href="./index.html?lang=en" lang="en" aria-label="English">"EN"</a>
  } else {
    <a class="button ghost" href="./index.id.html?lang=id" lang="id" aria-label="Bahasa Indonesia">
      "ID"
    </a>
  }
}
