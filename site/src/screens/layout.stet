// The frame round every screen.
import icons { Icon }
import router
import widgets/toasts
import widgets/tooltips
import ../desk

pub view Layout(children: view()) {
  <div class="shell">
    <header>
      <a class="brand" href="/"><Icon name={icons.feather}/>"One Life, Several Records"</a>
      <nav>
        <a href="/" aria-current={current("")}><Icon name={icons.inbox}/>"Queue"</a>
        <a href="/people" aria-current={current("people")}><Icon name={icons.users}/>"People"</a>
      </nav>
    </header>
    children()
    <toasts.ToastList/>
    <tooltips.Tooltips/>
  </div>
}

fn current(section: Str) -> Literal? {
  if (router.segments().first() else "") == section { "page" } else { none }
}
