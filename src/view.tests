// A Session runs the view with no terminal.
import ./word_list

test "the words are listed, and the arrows move through them" {
  var app = App.new(word_list.parse("barna+bók\nbóka+safn")), session = ui.Session.new((80, 24))
  session.send_keys("\x1b[B")
  frame = session.render((edit provider) => with ui.View = edit provider { show(edit app) })
  expect frame.text().contains("barna+bók") and ui.highlighted_text(frame).contains("bóka+safn")
}
