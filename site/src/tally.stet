// What the shelf shows of a chapter's fresh puzzles.
import ./chapter { Chapter }
import ./fresh { FreshNumber, fresh_count }
import ./progress { Progress }
import ./standing { Standing }

const max_fresh_tiles = 8

pub data Tally { solved: Int, starred: Int, tiles: List<FreshNumber> }

pub fn Tally.new(standings: [Standing]) -> Tally {
  require standings.size == fresh_count
  claim result.solved == standings.count(it => it is :solved | :starred)
  claim result.starred == standings.count(it => it is :starred)

  // The tiles are the eight highest that are started or solved, in rising order.
  claim result.tiles.size <= 8
  claim every i in 1..result.tiles.size { result.tiles[i - 1] < result.tiles[i] }
  claim every number in result.tiles { standings[number - 1] != :untouched }
  claim every number: FreshNumber {
    standings[number - 1] == :untouched
      or result.tiles.has(number)
      or (result.tiles.size == 8 and number < result.tiles[0])
  }

  var tiles = List<FreshNumber>()
  for number in 1..=fresh_count {
    invariant tiles.size <= 8
    invariant every i in 1..tiles.size { tiles[i - 1] < tiles[i] }
    invariant every lower in 1..number {
      standings[lower - 1] == :untouched
        or tiles.has(lower)
        or (tiles.size == 8 and lower < tiles[0])
    }

    if standings[number - 1] != :untouched { tiles.push(number) }
    if tiles.size > max_fresh_tiles { _ = tiles.remove(0) }
  }

  Tally {
    solved: standings.count(it => it.is_solved),
    starred: standings.count(it => it == :starred),
    tiles,
  }
}

pub fn fresh_standings(progress: Progress, chapter: Chapter) -> List<Standing> {
  claim result.size == fresh_count
  claim every number: FreshNumber {
    result[number - 1] == progress.standing(:fresh(chapter, number))
  }

  List.filled_by(fresh_count, i => progress.standing(:fresh(chapter, FreshNumber(i + 1))))
}
