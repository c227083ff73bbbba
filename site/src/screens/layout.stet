// The frame round every screen.
import icons { Icon }
import router
import widgets/dialog
import widgets/toasts
import widgets/tooltips
import ../asking
import ../desk
import ../parts/taken_back { TakenBack }

pub view Layout(children: view()) {
  // The queue's keys are heard here, so that they still work while the nav has the focus.
  <div class="shell" on.keydown={if router.segments().is_empty() { asking.hear(event) }}>
    <header>
      <a class="brand" href="/"><Icon name={icons.feather}/>"One Life, Several Records"</a>
      <nav>
        <a href="/" aria-current={current("")}><Icon name={icons.inbox}/>"Queue"</a>
        <a href="/people" aria-current={current("people")}><Icon name={icons.users}/>"People"</a>
        <a href="/ruled-out" aria-current={current("ruled-out")}>
          <Icon name={icons.ban}/>"Ruled out"
        </a>
        <a href="/answers" aria-current={current("answers")}>
          <Icon name={icons.list_checks}/>"Answers"
        </a>
        <a href="/books" aria-current={current("books")}><Icon name={icons.book_open}/>"Books"</a>
      </nav>
    </header>
    if desk.is_unreadable {
      <p class="alert danger" role="alert">
        "The work that's saved in this browser couldn't be read, so these are the sample books. "
        "Your work is left as it is. Under Books, download a backup of it, and then restore an earlier one or open other books."
      </p>
    }
    <TakenBack/>
    children()
    <dialog.ConfirmDialog/>
    <toasts.ToastList/>
    <tooltips.Tooltips/>
  </div>
}

fn current(section: Str) -> Literal? {
  if (router.segments().first() else "") == section { "page" } else { none }
}
