// The doubtful phrases, drawn large, with the ways to settle each.
import icons { Icon }
import ./copy_field { EntryButtons }
import ./doubts { Doubt }
import ./editor
import ./galley
import ./ticked_text { TickedText }

// Those beyond this many move up as the first are settled.
const most_listed = 20

live found = doubts.find(editor.cells)
live by_hand_count = editor.cells.count(cell => cell.gap.basis() == :by_hand)

pub view Review() {
  <section class="panel" id="review" tabindex="-1">
    <header>
      <h2>
        "To check "
        if not @found.is_empty() { <span class="badge warning">{@found.size}</span> }
      </h2>
      if @by_hand_count > 0 {
        <button class="ghost small" on.click={editor.forget_all_choices()}>
          <Icon name={icons.eraser}/>"Clear {@by_hand_count} set by hand"
        </button>
      }
    </header>
    if @found.is_empty() {
      <p class="all-clear"><Icon name={icons.circle_check}/>"No doubtful boundaries."</p>
    } else {
      <ul>
        for index, doubt in @found.first_items(most_listed) key index {
          <DoubtRow index={index} doubt={doubt}/>
        }
      </ul>
    }
    if @found.size > most_listed {
      <p class="muted">"{@found.size - most_listed} more will follow as these are settled."</p>
    }
  </section>
}

view DoubtRow(index: Int, doubt: Doubt) {
  live words = galley.words(editor.cells[doubt.start..doubt.end], galley.Options {})

  // The second click of a double click would land on the next phrase, which hasn't been read yet.
  fn accept(click: PointerEvent) {
    if click.click_count <= 1 { editor.choose(doubt.as_it_stands(editor.cells)) }
  }

  <li class="doubt">
    <div class="line">
      <TickedText
        id="doubt-{index}"
        class="phrase"
        paragraphs={[galley.Paragraph { start: doubt.start, words: @words }]}
      />
      <button class="small" aria-label="Looks right: {doubt.text}" on.click={accept(event)}>
        <Icon name={icons.check}/>"Looks right"
      </button>
    </div>
    if doubt.unknown_words.is_empty() {
      <small class="muted">"This can be read in more than one way."</small>
    }
    for word in doubt.unknown_words {
      <div class="line">
        <small class="muted"><span lang="th">{word}</span>" is unknown."</small>
        <EntryButtons entry={word}/>
      </div>
    }
  </li>
}
