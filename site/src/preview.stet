// The copy in a column as narrow as a reader's screen.
import ./editor
import ./galley
import ./ticked_text { TickedText }

live words = galley.words(editor.cells, 0, editor.cells.size, galley.Options {})

pub view Preview() {
  <section class="panel">
    <header><h2>"Preview"</h2></header>
    <div class="stage">
      <div class="sheet">
        if editor.draft.text.is_blank() {
          <p class="muted">"Type or paste some Thai, and its words will show here."</p>
        } else {
          <TickedText id="prepared" words={@words}/>
        }
      </div>
    </div>
    <Legend/>
  </section>
}

view Legend() {
  <ul class="legend ticked" aria-label="What the ticks mean">
    <li><span class="tick sure break"></span>"Break point"</li>
    <li><span class="tick doubtful break"></span>"Doubtful break"</li>
    <li><span class="tick doubtful"></span>"Doubtful join"</li>
    <li><span class="tick by_hand break"></span>"Split by hand"</li>
    <li><span class="tick by_hand"></span>"Joined by hand"</li>
    <li><span class="name">"Protected name"</span></li>
    <li><span class="unknown">"Unknown word"</span></li>
  </ul>
}
