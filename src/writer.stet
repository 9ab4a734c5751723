// Writes a clean score.

import ./game { Game, Ply }
import ./notation

// Which captures are written with their whole route.
pub type Routes =
  // Only those whose endpoints could also mean a capture of other pieces.
  | when_needed
  | always

pub fn write_game(game: Game, routes: Routes) -> Text {
  var page = Page {}
  for tag in game.all_tags() { page.add_line("[{tag.name} {quoted(tag.value)}]") }
  if not page.text.is_empty() { page.add_line("") }

  // Black's move goes without a number when it comes straight after White's.
  var is_interrupted = true
  items = game.all_items()
  for index, item in items {
    match item {
      :ply(at) => page.add_word(ply_text(game.ply(at), is_interrupted, routes))
      :mark(mark) if items.get(index - 1) is some(:ply(_)) and not mark.starts_with("$") =>
        page.attach(mark)
      :mark(mark) => page.add_word(mark)

      // Braces can't hold a closing brace, so this one was typed as a line comment.
      :comment(comment) if comment.has('}') => page.add_line("%{comment}")
      :comment(comment) => page.add_word("\{{comment}}")
      :variation_start => page.add_word("(")
      :variation_end => page.attach(")")
    }

    if item is not :mark(_) { is_interrupted = item is not :ply(_) }
  }

  page.add_word(game.outcome().points)
  page.end_line()
  take page.text
}

fn quoted(value: Str) -> Text { `"` + value.replace(`\`, `\\`).replace(`"`, `\"`) + `"` }

fn ply_text(ply: Ply, is_interrupted: Bool, routes: Routes) -> Text {
  move = match routes {
    :when_needed => notation.notate(ply.before, ply.move)
    :always => notation.in_full(ply.before, ply.move)
  }

  if ply.before.turn == :white { return "{ply.number}. {move}" }
  if is_interrupted { "{ply.number}... {move}" } else { "{move}" }
}

const page_width = 80

// Fills lines with words, and never splits one. The latest word waits in `word` until it's known
// that nothing more will be attached to it.
type Page { text: Text = "", line_size: Size = 0, word: Text = "" }

fn Page.add_word(edit self, word: Str) {
  if @word != "(" { @place_word() }
  @attach(word)
}

fn Page.attach(edit self, suffix: Str) { @word.add(suffix) }

fn Page.add_line(edit self, line: Str) {
  @end_line()
  @text.add("{line}\n")
}

fn Page.end_line(edit self) {
  @place_word()
  if @line_size > 0 { @text.push('\n') }
  @line_size = 0
}

fn Page.place_word(edit self) {
  if @word.is_empty() { return }
  if @line_size > 0 {
    fits = @line_size + 1 + @word.size <= page_width
    @text.push(if fits { ' ' } else { '\n' })
    @line_size = if fits { @line_size + 1 } else { 0 }
  }

  @text.add(@word)
  @line_size += @word.size
  @word.clear()
}
