# Draws requests about nearby slabs, for the scripts here. Each script sets these with -v:
#   slabs     how many slabs there are, from S0 on. A request that runs off the end wraps around
#   firsts    how many of those a request can begin at
#   gap       the most that each of its slabs is after the one before
#   planners  how many planners there are, from p0 on. If it's left out, no author is given
#   puts      the share that are puts. Half of them go with the original order, and half against it
#   cancels   the share that are cancellations, if any. The rest are batches of three

function below(n) { return int(rand() * n) }

function random_request(    a, b, c, who, kind) {
  a = below(firsts)
  b = (a + 1 + below(gap)) % slabs
  c = (b + 1 + below(gap)) % slabs
  if (planners) who = "p" below(planners) ": "
  kind = rand()
  if (kind < puts / 2) return who "put S" a " before S" c
  if (kind < puts) return who "put S" b " before S" a
  if (kind < 1 - cancels) return who "batch S" a " S" b " S" c
  return who "cancel S" a
}
