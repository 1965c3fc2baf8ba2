// How a tab's rides are cut short, when they don't all fit in the room that it has to save them.
import json
import ./bicycle { Move }

// The greatest length that rides can be cut to, for their JSON to lose this many characters. If no
// length is enough, it's 0.
pub fn length_to_free(rides: Map<Text, List<Move>>, characters: Int) -> Size {
  var length: Size = rides.map((_, moves) => moves.size).max() else 0, freed = 0
  while freed < characters and length > 0 {
    length -= 1
    for _, moves in rides {
      if moves.get(length) is some(move) { freed += json.encode(move).size + ",".size }
    }
  }

  length
}

// Returns the keys of the rides that were longer.
pub fn cut_to(edit rides: Map<Text, List<Move>>, length: Size) -> List<Text> {
  // Each ride keeps its first moves, and one that's no longer than this stays whole.
  claim every key, moves in old rides {
    rides.get(key) is some(kept) and identical(kept[..], moves[..min(moves.size, length)])
  }

  // No ride loses a move without a word, and none is named that's whole.
  claim every key, moves in old rides {
    result.has(key) == not identical(rides.get(key), some(moves))
  }

  var cut = List<Text>()
  for key, edit moves in rides {
    if moves.size > length {
      moves.truncate(length)
      cut.push(key)
    }
  }

  cut
}

test "the longest ride gives way first, and then the two longest together" {
  // With its comma, each of these takes 34 characters.
  straight = List.filled(10, Move { heading: 0 })
  rides = Map.of([3, 10, 8], length => ("of {length}", straight[..length].list()))
  for (characters, length) in [(0, 10), (1, 9), (68, 8), (69, 7), (136, 7), (137, 6), (9999, 0)] {
    expect length_to_free(rides, characters) == length
  }
}
