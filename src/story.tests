test "an edition that was aligned with an earlier story isn't added to this one" {
  earlier = Frozen.of(Edition.parse("Gulls screamed."))
  var story = Story(2, "ordinary", Frozen.of(Edition.parse("Mara woke.")))
  expect story.add(1, "large", Frozen.of(Alignment.with_itself(earlier))) fails :story_changed
  expect story.editions.keys() == ["ordinary"]
}
