// The editions on sale, from the lowest to the highest. Each includes those before it.
const names: [Str; 2] = ["basic", "pro"]

pub type Edition { pub readonly rank: Int } where 0 <= rank < names.size

Edition is Ordered

pub fn Edition.all() -> List<Edition> {
  claim every edition: Edition { result.get(edition.rank) == edition }

  List.filled_by(names.size, rank => Edition { rank })
}

pub Edition is Shown {
  fn text(self) -> Text { names[@rank] }
}

pub Edition is FromText {
  misfit = "isn't an edition"

  fn read(text: Str) -> Edition? { Edition { rank: try names.find(text) } }
}
