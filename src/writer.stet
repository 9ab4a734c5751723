// Writes a clean score.

import ./game { Game, Ply }
import ./notation
import ./rules
import ./score { ink }
import ./tag { Tag }

// Which captures are written with their whole route.
pub type Routes =
  // Only those whose endpoints could also mean a capture of other pieces.
  | when_needed
  | always

pub fn write_game(game: Game, routes: Routes) -> Text {
  // It has each tag, move, mark, comment and bracket in order, then the result, and nothing else.
  claim ink(result)
    == ink(score.of_tags(game.all_tags()))
      + ink(score.of_items(game.all_items(), game.all_plies(), routes))
      + ink(game.outcome().points)

  var page = Page {}
  add_tags(edit page, game.all_tags())
  add_items(edit page, game, routes)
  page.add_word(game.outcome().points)
  page.end_line()
  take page.text
}

fn add_tags(edit page: Page, tags: [Tag]) {
  claim page.ink() == (old page).ink() + ink(score.of_tags(tags))

  for _done, tag in tags {
    invariant page.ink() == (old page).ink() + ink(score.of_tags(tags[.._done]))

    page.add_line(tag_text(tag))
  }

  if not tags.is_empty() { page.add_line("") }
}

fn add_items(edit page: Page, game: Game, routes: Routes) {
  claim page.ink()
    == (old page).ink() + ink(score.of_items(game.all_items(), game.all_plies(), routes))

  // Black's move goes without a number when it comes straight after White's.
  var is_interrupted = true
  items = game.all_items()
  for index, item in items {
    invariant page.ink()
      == (old page).ink() + ink(score.of_items(items[..index], game.all_plies(), routes))
    invariant is_interrupted != score.follows_move(items[..index])

    spec earlier = page.ink()
    match item {
      :ply(at) => page.add_word(ply_text(game.ply(at), is_interrupted, routes))
      :mark(mark) if items.get(index - 1) is some(:ply(_)) and not mark.starts_with("$") =>
        page.attach(mark)
      :mark(mark) => page.add_word(mark)

      // Braces can't hold a brace, so this one was typed as a line comment.
      :comment(comment) if comment.has('{') or comment.has('}') => page.add_line("%{comment}")
      :comment(comment) => page.add_word("\{{comment}}")
      :variation_start => page.add_word("(")
      :variation_end => page.attach(")")
    }

    prove page.ink()
      == earlier + ink(score.of_item(item, not is_interrupted, game.all_plies(), routes))
    if item is not :mark(_) { is_interrupted = item is not :ply(_) }
  }
}

fn tag_text(tag: Tag) -> Text {
  claim result == score.of_tag(tag)

  "[{tag.name} {quoted(tag.value)}]"
}

fn quoted(value: Str) -> Text { `"` + value.replace(`\`, `\\`).replace(`"`, `\"`) + `"` }

fn ply_text(ply: Ply, is_interrupted: Bool, routes: Routes) -> Text {
  claim if rules.is_legal(ply.before, ply.move) {
    result == score.of_ply(ply, not is_interrupted, routes)
  }

  move = match routes {
    :when_needed => notation.notate(ply.before, ply.move)
    :always => notation.in_full(ply.before, ply.move)
  }

  if ply.before.turn == :white { return "{ply.number}. {move}" }
  if is_interrupted { "{ply.number}... {move}" } else { "{move}" }
}

const page_width = 80

// Fills lines with words, and never splits one. The latest word waits in `word` until it's known
// that nothing more will be attached to it.
type Page { text: Text = "", line_size: Size = 0, word: Text = "" }

spec fn Page.ink(self) -> [u8] { ink(@text) + ink(@word) }

fn Page.add_word(edit self, word: Str) {
  claim @ink() == (old self).ink() + ink(word)

  if @word != "(" { @place_word() }
  @attach(word)
}

fn Page.attach(edit self, suffix: Str) {
  claim @ink() == (old self).ink() + ink(suffix)

  @word.add(suffix)
}

fn Page.add_line(edit self, line: Str) {
  claim @ink() == (old self).ink() + ink(line)

  @end_line()
  @text.add("{line}\n")
}

fn Page.end_line(edit self) {
  claim @ink() == (old self).ink() and @word.is_empty()

  @place_word()
  if @line_size > 0 { @text.push('\n') }
  @line_size = 0
}

fn Page.place_word(edit self) {
  claim @ink() == (old self).ink() and @word.is_empty()

  if @word.is_empty() { return }
  if @line_size > 0 {
    fits = @line_size + 1 + @word.size <= page_width
    @text.push(if fits { ' ' } else { '\n' })
    @line_size = if fits { @line_size + 1 } else { 0 }
  }

  @text.add(@word)
  @line_size += @word.size
  @word.clear()
}
