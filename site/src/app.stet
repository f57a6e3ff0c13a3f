import widgets/dialog
import widgets/tabs
import widgets/toasts
import widgets/tooltips
import ./coverage/broadcast { Broadcast }
import ./coverage/voices { BrowserVoice, Voice }
import ./game
import ./header { Header }
import ./keys
import ./morning/morning { Morning }
import ./morning/sign_off { SignOff }
import ./planning/planning { Planning }
import ./saved

with Voice = BrowserVoice {}

// Nothing is rubbed out until the player has agreed.
claim before saved.rub_out(_, _) { dialog.confirm returned true }

// A try is only entered once the book has been read afresh.
claim before saved.enter_try(_) { saved.latest_book called }

view Page() {
  <div class="studio dark" on.keydown={if game.stage is :planning { keys.press(event) }}>
    <Header/>
    <main>
      <tabs.Panel id="week" class="set">
        match game.stage {
          :planning => <Planning on.play={game.play(value)}/>
          :on_air(programme) => <Broadcast
            programme={programme}
            book={game.book_before_try}
            on.wake={game.count_try(programme)}
            on.finish={game.cut_loaf(programme)}
            on.stop={game.rearrange()}
          />
          :morning(programme) => <Morning
            programme={programme}
            book={game.book_before_try}
            on.rearrange={game.rearrange()}
            on.watch={game.watch(programme)}
            on.advance={game.advance()}
          />
          :signing_off => <SignOff week={saved.week} on.revisit={game.open(:monday)}/>
        }
      </tabs.Panel>
    </main>
    <dialog.ConfirmDialog/>
    <tooltips.Tooltips/>
    <toasts.ToastList/>
  </div>
}
