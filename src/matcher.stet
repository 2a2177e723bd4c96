// Finds which of many tests a header passes, at a cost that hardly grows with their number.
import extra/mime
import extra/multi_search { Searcher }
import ./header_test { HeaderTest, Test }

// The tests of one kind on one field.
type Group {
  test: Test,
  members: List<HeaderTest>,
  by_text: Map<Text, HeaderTest>,
  searcher: Searcher?,  // finds the members' texts for `contains`, unless they're too large for it
}

fn Group.new(test: Test, take members: List<HeaderTest>) -> Group {
  searcher = if test is :contains {
    multi_search.compile(members.map(member => member.text.bytes), :overlapping, ignore_case: false)
  } else {
    none
  }

  by_text = Map.of(members, member => (member.text, member))
  Group { test, members, by_text, searcher }
}

fn Group.add_passed(self, text: Str, edit passed: Set<HeaderTest>) {
  if @test is not :contains {
    if @by_text.get(text) is some(member) { passed.add(member) }
  } else if @searcher is some(searcher) {
    searcher.each_end(text.bytes, (_, at) => { passed.add(@members[at]) })
  } else {
    passed.extend(@members.filter(member => member.accepts(text)))
  }
}

pub type Matcher { by_field: Map<Text, List<Group>> }

pub fn Matcher.new(tests: [HeaderTest]) -> Matcher {
  var by_field = Map<Text, List<Group>>()
  for (name, test), members in take tests.group_by(member => (member.header, member.test)) {
    by_field.get_or_insert(name, []).push(Group(test, members))
  }

  Matcher { by_field }
}

pub fn Matcher.add_passed(self, header: mime.Headers, edit passed: Set<HeaderTest>) {
  for name in Set.of(header.fields().map(field => field.name.lower_ascii())) {
    groups = @by_field.get(name) else continue
    for group in groups {
      for text in group.test.texts_in(header, name) { group.add_passed(text, edit passed) }
    }
  }
}

test "texts that overlap are all found, with a searcher or without" {
  members = ["ab", "b", "bc", "ca"].map(text => HeaderTest.parse("To contains {text}"))
  var group = Group(:contains, members), passed = Set<HeaderTest>()
  if each(true, false) { group.searcher = none }
  group.add_passed("abc", edit passed)
  expect passed == Set.of(members[..3])
}
