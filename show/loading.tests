import ./helpers { a, b, c, d, e, cues_of, script, with_script }

test "a new panel has no script" {
  panel = Panel.new(1, [])
  expect panel.show_state() == :no_script and panel.show_entries().is_empty()
}

test "a script is put in order of show time, with ties as listed" {
  with_script((edit panel, edit _held) => {
    expect panel.show_state() == :ready and cues_of(panel) == [a, d, b, c, e]
    expect panel.show_entries().map(entry => entry.show_time.ms()) == [0, 1000, 1000, 3000, 5000]
    expect panel.show_entries().all(entry => entry.state == :waiting)

    panel.load_script(script([(b, 7), (d, 7), (a, 7)]))
    expect cues_of(panel) == [b, d, a]
  })
}

test "a bad script is refused, and the last one stays" {
  with_script((edit panel, edit _held) => {
    before = panel.show_entries()
    expect panel.load_script([]) fails :empty
    expect panel.load_script(script([(a, 0), (b, 5), (a, 9)])) fails :bad_entry(2, :listed_again)
    expect panel.load_script(script([(CueId { rail: 2, position: 0 }, 0)])) fails :bad_entry(
      0,
      :no_such_cue,
    )
    expect panel.load_script(script([(a, -1)])) fails :bad_entry(0, :negative_time)
    expect panel.show_state() == :ready and panel.show_entries() == before
  })
}

test "the bad entry that's named is the first listed, and not the first to fire" {
  with_script((edit panel, edit _held) => {
    panel.press_dead_man(1s)
    panel.fire(c, 1s)
    expect panel.load_script(script([(a, 9), (c, 5), (b, -1)])) fails :bad_entry(1, :already_fired)
    expect panel.load_script(script([(a, 9), (a, 5), (c, 0)])) fails :bad_entry(1, :listed_again)
  })
}
