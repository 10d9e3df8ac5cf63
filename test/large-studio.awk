# Prints a studio of 5,000 people, for the scripts beside it: the shows s0 to s9, each with the
# departments d0 to d9, each with the people p0 to p49.
#
# `policy` is the policy, in JSON. Each show's share is `share_step` more than the one before.
# The first show's is 1, and so is each department's and person's.
BEGIN {
  printf "{\"policy\":%s,\"shows\":[", policy
  for (s = 0; s < 10; s++) {
    printf "%s{\"name\":\"s%d\",\"share\":%d,\"departments\":[", s ? "," : "", s, 1 + s * share_step
    for (d = 0; d < 10; d++) {
      printf "%s{\"name\":\"d%d\",\"share\":1,\"people\":[", d ? "," : "", d
      for (p = 0; p < 50; p++) printf "%s{\"name\":\"p%d\",\"share\":1}", p ? "," : "", p
      printf "]}"
    }
    printf "]}"
  }
  print "]}"
}
