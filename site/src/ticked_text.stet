// Copy with its ticks, which can be clicked, or reached with the arrow keys.
import widgets/list_keys
import ./editor
import ./galley { Tick, Word }

// Tab stops at just one tick, so that a long email doesn't take hundreds of presses to get past.
pub view TickedText(id: HtmlName, words: List<Word>, cut: Set<Int> = Set(), ...div) {
  var last_used = 0
  live gaps = galley.gaps_in(words)
  live tab_stop = @gaps.first_where(gap => gap >= @last_used) else (@gaps.last() else 0)

  fn go_to(gap: Int) {
    @last_used = gap
    Window.focus("{id}-{gap}")
  }

  // A click moves letters from one word to another, so the tick is drawn anew and loses the focus.
  fn flip(tick: Tick) {
    editor.choose([(tick.gap, if tick.is_break { :join } else { :split })])
    go_to(tick.gap)
  }

  fn press(key: KeyEvent, tick: Tick) {
    if key.ctrl or key.meta or key.alt { return }
    match key.key {
      "Enter" | " " => flip(tick)
      "Delete" | "Backspace" => {
        editor.forget_choice(tick.gap)
        @last_used = tick.gap
        go_to(@tab_stop)
      }
      else => {
        move = list_keys.move_for(key.key, :row) else return
        next = list_keys.item_after(move, @gaps.find(tick.gap), @gaps.size, :stop, _ => true)
        if next is some(index) { go_to(@gaps[index]) }
      }
    }

    key.prevent_default()
  }

  <div id={id} class="ticked" lang="th" translate="no" ...>
    for index, word in words key index {
      if word.tick is some(tick) {
        <TickMark
          owner={id}
          tick={tick}
          is_tab_stop={tick.gap == @tab_stop}
          on.click={flip(tick)}
          on.keydown={press(event, tick)}
        />
      }
      <span class="run" class.word={word.must_stay_whole} class.cut={cut.has(index)}>
        for place, piece in word.pieces key place {
          if piece.tick is some(tick) {
            <TickMark
              owner={id}
              tick={tick}
              is_tab_stop={tick.gap == @tab_stop}
              on.click={flip(tick)}
              on.keydown={press(event, tick)}
            />
          }
          <span class={piece.role.name}>{piece.text}</span>
        }
      </span>
    }
  </div>
}

// This isn't a <button>, since a line can break beside one of those where the copy itself can't.
view TickMark(owner: HtmlName, tick: Tick, is_tab_stop: Bool, ...span) {
  <span
    id="{owner}-{tick.gap}"
    class="tick {tick.basis.name}"
    class.break={tick.is_break}
    role="button"
    tabindex={if is_tab_stop { 0 } else { -1 }}
    aria-label={tick.label}
    data-tip={tick.label}
    ...
  >
    {tick.mark}
  </span>
}
