// The frame around every screen that needs an account.
import avatar { Avatar }
import icons { Icon }
import router
import widgets/dialog
import widgets/toasts
import widgets/tooltips
import ../../src/account
import ../../src/flags
import ./layout { Layout }

pub view Shell(children: view()) in Layout {
  live me = await Server.account.me()
  live flags = await Server.flags.mine()

  // Shows what the rest of the office does, as they do it.
  task live { await Server.follow_changes() }

  <div class="shell">
    <header>
      <a class="brand" href="/"><Icon name={icons.key_round}/>"One Key"</a>
      <nav>
        <a href="/" aria-current={current("")}>
          <Icon name={icons.list_checks}/>
          "My viewings"
          if not @flags.is_empty() {
            <span class="count" title="Changes to acknowledge">{@flags.size}</span>
          }
        </a>
        <a href="/diary" aria-current={current("diary")}>
          <Icon name={icons.calendar_days}/>"Diary"
        </a>
        <a href="/homes" aria-current={current("homes")}><Icon name={icons.house}/>"Homes"</a>
        if @me.is_manager {
          <a href="/people" aria-current={current("people")}><Icon name={icons.users}/>"Team"</a>
        }
      </nav>
      <div class="row">
        <a class="me" href="/account" aria-label="Your account">
          <Avatar name={@me.profile.name}/>
          <span class="wide-only">{@me.profile.name}</span>
        </a>
        <button class="ghost small" on.click={Server.sign_out("/")}>"Sign out"</button>
      </div>
    </header>
    <main class="flow">children()</main>
  </div>
  <dialog.ConfirmDialog/>
  <toasts.ToastList/>
  <tooltips.Tooltips/>
}

// The server refuses anyone else too. This saves them from filling in a form first.
pub view ManagersOnly(children: view()) in Shell {
  live me = await Server.account.me()

  if @me.is_manager {
    children()
  } else {
    <p class="empty">"This page is for the office manager."</p>
  }
}

fn current(section: Str) -> Literal? {
  if (router.segments().first() else "") == section { "page" } else { none }
}
