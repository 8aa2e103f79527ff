// Three routines that walk a detector image by columns. Only two of them can be swapped.
#define N 600

double counts[N][N], corrected[N][N], pairs[N][N];

__attribute__((noinline)) void apply_gain(void) {
  for (int x = 0; x < N; x++)
    for (int y = 0; y < N; y++) corrected[y][x] = 1.5 * counts[y][x];
}

__attribute__((noinline)) void add_lower_half(void) {
  for (int x = 0; x < N; x++)
    for (int y = x; y < N; y++) pairs[y][x] += corrected[y][x];
}

// Each pixel depends on one that's further down the column before.
__attribute__((noinline)) void remove_afterglow(void) {
  for (int x = 1; x < N; x++)
    for (int y = 0; y < N - 1; y++) corrected[y][x] -= 0.1 * corrected[y + 1][x - 1];
}

int main(void) {
  apply_gain();
  add_lower_half();
  remove_afterglow();
  return 0;
}
