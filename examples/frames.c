// Four frames of a detector program, which make 48 million accesses. slow/frames.sh traces them.
#include <stdint.h>
#include <stdio.h>

#define N 1024

double counts[N][N], gain[N][N], corrected[N][N], pairs[N][N];
uint32_t cube[64][64][500];
static uint64_t state = 1;

__attribute__((noinline)) void add_events(void) {
  for (int event = 0; event < 500000; event++) {
    state = state * 6364136223846793005u + 1442695040888963407u;
    counts[state >> 54][(state >> 44) % N] += 1;
  }
}

__attribute__((noinline)) void apply_gain(void) {
  for (int x = 0; x < N; x++)
    for (int y = 0; y < N; y++) corrected[y][x] = counts[y][x] * gain[y][x];
}

__attribute__((noinline)) void add_lower_half(void) {
  for (int x = 0; x < N; x++)
    for (int y = x; y < N; y++) pairs[y][x] += corrected[y][x];
}

__attribute__((noinline)) void fade(void) {
  for (int y = 0; y < N; y++)
    for (int x = 0; x < N; x++) counts[y][x] *= 0.5;
}

__attribute__((noinline)) void scale_cube(void) {
  for (int t = 0; t < 500; t++)
    for (int y = 0; y < 64; y++)
      for (int x = 0; x < 64; x++) cube[y][x][t] *= 3;
}

int main(void) {
  for (int frame = 0; frame < 4; frame++) {
    add_events();
    apply_gain();
    add_lower_half();
    fade();
    scale_cube();
  }

  printf("%f\n", pairs[N - 1][0]);
  return 0;
}
