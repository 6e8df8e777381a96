import icons { Icon }
import site
import widgets/shortcuts
import widgets/tabs
import widgets/toasts
import widgets/tooltips
import ./store
import ./views/buyer_screen { BuyerScreen }
import ./views/offer { OfferPanel }
import ./views/trunks_screen { TrunksScreen }
import ./words { say }

const config = site.Config { base: "./" }

type Screen = trunks | buyer
type Command = undo | redo

var screen = Screen.trunks

live commands = [
  shortcuts.Command { id: Command.undo, label: say(:undo), keys: "mod+z" },
  shortcuts.Command { id: Command.redo, label: say(:redo), keys: "mod+shift+z" },
  shortcuts.Command { id: Command.redo, label: say(:redo), keys: "mod+y" },
]

view Page() {
  var listener = shortcuts.Listener()

  fn press_key(key: KeyEvent) {
    if key.key == "Escape" { return store.cancel_drag() }
    match @listener.press(key, @commands) else return {
      :undo => store.go_back()
      :redo => store.go_forward()
    }
  }

  <div class="app" on.keydown={press_key(event)}>
    <Masthead/>
    <main>
      <OfferPanel/>
      <tabs.Panel id="screens" class="panel">
        <div class="screen">
          match @screen {
            :trunks => <TrunksScreen/>
            :buyer => <BuyerScreen/>
          }
        </div>
      </tabs.Panel>
    </main>
    <toasts.ToastList/>
    <tooltips.Tooltips/>
  </div>
}

view Masthead() {
  <header class="masthead">
    <h1><img src="./icon.svg" alt=""/>{say(:title)}</h1>
    <tabs.Tabs
      id="screens"
      class="screens"
      aria-label={say(:screens)}
      items={Screen.all}
      selected={@screen}
      on.select={@screen = value}
    >
      view label(choice) {
        match choice {
          :trunks => {
            <Icon name={icons.ruler}/>
            {say(:trunks)}
          }
          :buyer => {
            <Icon name={icons.table_2}/>
            {say(:buyer_screen)}
          }
        }
      }
    </tabs.Tabs>
    <div class="actions">
      <button
        class="ghost icon"
        aria-label={say(:undo)}
        data-tip={say(:undo)}
        disabled={not store.can_undo}
        on.click={store.go_back()}
      >
        <Icon name={icons.undo_2}/>
      </button>
      <button
        class="ghost icon"
        aria-label={say(:redo)}
        data-tip={say(:redo)}
        disabled={not store.can_redo}
        on.click={store.go_forward()}
      >
        <Icon name={icons.redo_2}/>
      </button>
    </div>
  </header>
}
