import ./catalogs { worlds }

test "the sides of a shut line may have spaces in and around them" {
  found = barriers(plan.parse("start w3\r\n shut\ta b.lvl  ->  ./w3/ \r\n"), worlds())
  expect found == [Barrier { line: 2, from: Frozen.of(Set.of([0])), to: Frozen.of(Set.of([2, 3])) }]
}
