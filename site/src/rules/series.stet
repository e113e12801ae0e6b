// All the charts in order: the seven of the atlas, and then the numbered ones.
import ./atlas
import ./charts { Chart }
import ./drafting { Number }
import ./numbered

// A named chart goes by its place in the atlas.
pub type ChartId = named(Size) | numbered(Number)

pub fn find(name: Str) -> ChartId? {
  if drafting.digits_in(name) is some(digits) { return :numbered(try numbered.parse(digits)) }
  :named(try atlas.all.find_where(it => it.name == name))
}

pub fn ChartId.name(self) -> Text {
  match self {
    :named(place) => atlas.all[place].name
    :numbered(number) => drafting.name_of(number)
  }
}

pub fn ChartId.chart(self) -> Chart {
  match self {
    :named(place) => atlas.all[place]
    :numbered(number) => numbered.chart(number)
  }
}

pub fn ChartId.next(self) -> ChartId? {
  match self {
    :named(place) if place + 1 < atlas.all.size => :named(place + 1)
    :named(_) => :numbered(1)
    :numbered(number) => :numbered(try Number.of(number + 1))
  }
}

test "the series runs through the seven and then 1 to 999, and each is found by its name" {
  var names = List<Text>(), next = some(ChartId.named(0))
  while next is some(id) {
    names.push(id.chart().name)
    expect id.name() == names[names.size - 1] and find(id.name()) == id
    next = id.next()
  }

  expect names == atlas.all.map(it => it.name) + List.filled_by(999, i => "Chart {i + 1}")
}
