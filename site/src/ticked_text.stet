// Copy with its ticks, which can be clicked, or reached with the arrow keys.
import widgets/list_keys
import ./editor
import ./galley { Paragraph, Tick, Word }
import ./wrapping { Faults }

// Tab stops at just one tick, so that a long email doesn't take hundreds of presses to get past.
pub view TickedText(id: HtmlName, paragraphs: List<Paragraph>, faults: Faults = Faults {}, ...div) {
  var last_used = 0
  var moves = 0
  live gaps = galley.gaps_in(paragraphs)
  live tab_stop = @gaps.first_where(gap => gap >= @last_used) else (@gaps.last() else 0)
  live tab_stop_paragraph = paragraphs.find_last_where(paragraph => paragraph.start <= @tab_stop)

  // Goes to the tick at this gap, or to the next if it has none.
  fn go_to(gap: Int) {
    @last_used = gap
    @moves += 1
  }

  // Which ticks there are is only known once a change has been drawn.
  task move_focus {
    run while @moves > 0
    restart on @moves

    await next_draw()
    index = @tab_stop_paragraph else return
    if @gaps.has(@tab_stop) {
      Window.focus("{id}-{index}-{@tab_stop - paragraphs[index].start}")
    }
  }

  // A click moves letters from one word to another, so the tick is drawn anew and loses the focus.
  fn flip(gap: Int) {
    editor.choose([(gap, if editor.cells[gap].gap is :split(_) { :join } else { :split })])
    go_to(gap)
  }

  fn press(key: KeyEvent, gap: Int) {
    if key.ctrl or key.meta or key.alt { return }
    match key.key {
      "Enter" | " " => if not key.repeat { flip(gap) }
      "Delete" | "Backspace" => {
        editor.forget_choice(gap)
        go_to(gap)
      }
      else => {
        move = list_keys.move_for(key.key, :row) else return
        next = list_keys.item_after(move, @gaps.find(gap), @gaps.size, :stop, _ => true)
        if next is some(index) { go_to(@gaps[index]) }
      }
    }

    key.prevent_default()
  }

  <div id={id} class="ticked" lang="th" translate="no" ...>
    for index, paragraph in paragraphs key index {
      <TickedParagraph
        id="{id}-{index}"
        words={paragraph.words}
        cut={faults.cut_in(index)}
        tab_stop={if @tab_stop_paragraph == index { @tab_stop - paragraph.start } else { none }}
        on.flip={flip(paragraph.start + value)}
        on.press={press(value.0, paragraph.start + value.1)}
      />
    }
  </div>
}

// Its handlers are given a gap within the paragraph.
view TickedParagraph(
  id: HtmlName,
  words: List<Word>,
  cut: List<Int>,
  tab_stop: Int?,
  on.flip: Int,
  on.press: (KeyEvent, Int),
) {
  // The second click of a double click may land on a tick that has just moved under the pointer.
  fn click(pointer: PointerEvent, gap: Int) {
    if pointer.click_count <= 1 { on.flip(gap) }
  }

  <div class="paragraph">
    for index, word in words key index {
      if word.tick is some(tick) {
        <TickMark
          owner={id}
          tick={tick}
          tab_stop={tab_stop}
          on.click={click(event, tick.gap)}
          on.keydown={on.press((event, tick.gap))}
        />
      }
      <span class="run" class.word={word.must_stay_whole} class.cut={cut.has(index)}>
        for place, piece in word.pieces key place {
          if piece.tick is some(tick) {
            <TickMark
              owner={id}
              tick={tick}
              tab_stop={tab_stop}
              on.click={click(event, tick.gap)}
              on.keydown={on.press((event, tick.gap))}
            />
          }
          <span
            class={piece.role.name}
            class.name={piece.role is :name | :bare_name}
            class.pair_space={piece.is_pair_space}
          >
            {piece.text}
          </span>
        }
      </span>
    }
  </div>
}

// This isn't a <button>, since a line can break beside one of those where the copy itself can't.
view TickMark(owner: HtmlName, tick: Tick, tab_stop: Int?, ...span) {
  <span
    id="{owner}-{tick.gap}"
    class="tick {tick.basis.name}"
    class.break={tick.is_break}
    role="button"
    tabindex={if tab_stop == tick.gap { 0 } else { -1 }}
    aria-label={tick.label}
    data-tip={tick.label}
    ...
  >
    {tick.mark}
  </span>
}
