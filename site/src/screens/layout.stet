// The frame round every screen.
import icons { Icon }
import router
import widgets/toasts
import widgets/tooltips
import ../desk

pub view Layout(children: view()) {
  live section = router.segments().first() else ""

  <div class="shell">
    <header>
      <a class="brand" href="/"><Icon name={icons.feather}/>"One Life, Several Records"</a>
      <nav>
        <a href="/" aria-current={if @section == "" { "page" }}>
          <Icon name={icons.inbox}/>"Queue"
        </a>
      </nav>
    </header>
    children()
    <toasts.ToastList/>
    <tooltips.Tooltips/>
  </div>
}
