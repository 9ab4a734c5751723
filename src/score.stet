// What a clean score says, as the writer's claim states it. Nothing here runs.

import ./board { Position, Square }
import ./game { Item, Ply }
import ./moves { Move }
import ./notation { Notation }
import ./rules
import ./tag { Tag }
import ./writer { Routes }

// A text without its spaces and line breaks, so that how its lines are filled doesn't matter.
pub spec fn ink(text: [u8]) -> [u8] { text.filter(byte => byte != ' ' and byte != '\n') }

pub spec fn of_tags(tags: [Tag]) -> [u8] {
  tag = tags.last() else return []
  of_tags(tags[..tags.size - 1]) + of_tag(tag)
}

pub spec fn of_tag(tag: Tag) -> [u8] {
  opaque
  "[" + tag.name + ` "` + tag.value.bytes.replace(`\`, `\\`).replace(`"`, `\"`) + `"]`
}

// A tag's name is one ASCII word, and its value is one line of UTF-8.
pub spec fn can_hold_tag(name: [u8], value: [u8]) -> Bool {
  name.size > 0
    and (every byte in name { byte is 'A'..='Z' | 'a'..='z' | '0'..='9' | '_' })
    and (every byte in value { byte != '\n' and byte != '\r' })
    and value.utf8() is not none
}

pub spec fn of_items(items: [Item], plies: [Ply], routes: Routes) -> [u8] {
  item = items.last() else return []
  earlier = items[..items.size - 1]
  of_items(earlier, plies, routes) + of_item(item, follows_move(earlier), plies, routes)
}

pub spec fn of_item(item: Item, is_after_move: Bool, plies: [Ply], routes: Routes) -> [u8] {
  match item {
    :ply(index) => if plies.get(index) is some(ply) {
      of_ply(ply, is_after_move, routes)
    } else {
      []
    }
    :mark(mark) => mark
    :comment(comment) => if comment.bytes.has('{') or comment.bytes.has('}') {
      "%" + comment
    } else {
      "\{" + comment + "}"
    }
    :variation_start => "("
    :variation_end => ")"
  }
}

// Nothing but marks has come since the latest move.
pub spec fn follows_move(items: [Item]) -> Bool {
  item = items.last() else return false
  item is :ply(_) or (item is :mark(_) and follows_move(items[..items.size - 1]))
}

pub spec fn of_ply(ply: Ply, is_after_move: Bool, routes: Routes) -> [u8] {
  opaque
  move = of_move(ply.before, ply.move, routes)
  if ply.before.turn == :white { return decimal(ply.number) + ". " + move }
  if is_after_move { move } else { decimal(ply.number) + "... " + move }
}

// A move has its route if that's needed in the position where it's played, or if all are asked for.
pub spec fn of_move(position: Position, move: Move, routes: Routes) -> [u8] {
  via = if routes == :always or notation.needs_route(position, move) { move.via } else { [] }
  of_squares(move.from, via + [move.to], rules.is_capture(position, move))
}

pub spec fn of_squares(from: Square, stops: [Square], is_capture: Bool) -> [u8] {
  stop = stops.last() else return decimal(from)
  of_squares(from, stops[..stops.size - 1], is_capture)
    + (if is_capture { "x" } else { "-" })
    + decimal(stop)
}
