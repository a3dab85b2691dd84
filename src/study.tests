import ./helpers { ann_and_bo }
import ./views

// ## Prices

test "half the prices reach down to the middle one, and fewer than half are below it" (
  paid: List<Price>,
) {
  spread = spread_of(paid) else {
    expect paid.is_empty()
    return
  }

  expect paid.min() == spread.lowest and paid.max() == spread.highest
  expect 2 * paid.count(price => price <= spread.middle) >= paid.size
  expect 2 * paid.count(price => price < spread.middle) < paid.size
}

test "`prices` has a row for each fish, over all past mornings" {
  expect views.prices(ann_and_bo(1)) == """
      fish     landed  sold  lowest  middle  highest
      cod           2     2      11      11       12
      hake          2     1      14      14       14
      sole          1     1       9       9        9
      squid         2     1       7       7        7
      crab          1     0       -       -        -
      mussels       0     0       -       -        -

    """
  expect views.prices(ann_and_bo(2)) == """
      fish     landed  sold  lowest  middle  highest
      cod           3     3      11      12       15
      hake          4     3       8      10       14
      sole          1     1       9       9        9
      squid         4     3       6       7       13
      crab          2     1      12      12       12
      mussels       2     1      10      10       10

    """
}
