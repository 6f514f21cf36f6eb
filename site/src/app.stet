import widgets/toasts
import widgets/tooltips
import ./copy_field { CopyField }
import ./export { CopyControls, Export }
import ./glossary { Glossary }
import ./preview { Preview }
import ./review { Review }

view Page() {
  <div class="app">
    <header class="masthead">
      <span class="logo" lang="th" aria-hidden="true">"ตัด" <i></i> "คำ"</span>
      <hgroup>
        <h1>"Thai Line Break Helper"</h1>
        <p>"Invisible break points, so that narrow screens never split a word or a name."</p>
      </hgroup>
      <div class="row"><CopyControls/></div>
    </header>
    <main class="desk">
      <div class="side"><CopyField/><Glossary/></div>
      <div class="bench">
        <Preview/>
        <div class="pair"><Review/><Export/></div>
      </div>
    </main>
    <toasts.ToastList/>
    <tooltips.Tooltips/>
  </div>
}
