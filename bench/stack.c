// Writes a stack of 40 gray A4 pages at 600 dpi into the working folder, to time the command on.
// They take 1.4 GB. With DejaVu Serif and a NOISE of 16.5 they have about 13,000 groups.
//
//     cc -O2 stack.c $(pkg-config --cflags --libs freetype2) -lm -o stack
//     ./stack FONT.ttf NOISE
#include <ft2build.h>
#include FT_FREETYPE_H
#include <math.h>
#include <stdint.h>
#include <stdio.h>
#include <stdlib.h>
#include <string.h>

enum { WIDTH = 4960, HEIGHT = 7016, FIRST_LINE = 400, LINE = 104, PAD = 6, CELL = 200 };

static unsigned char page[HEIGHT][WIDTH];
static uint64_t state;

static uint64_t random_bits(void) {
  state ^= state << 13;
  state ^= state >> 7;
  state ^= state << 17;
  return state * 0x2545f4914f6cdd1d;
}

static double uniform(void) { return (random_bits() >> 11) / 0x1p53; }

static float normal(void) {
  uint64_t x = random_bits();
  return ((x & 65535) + (x >> 16 & 65535) + (x >> 32 & 65535) + (x >> 48) - 131070.0f) / 37837.0f;
}

// Each letter gets its own amount of blur, and noise that's strongest on its edge.
static void print_letter(FT_Bitmap *glyph, int left, int top, double noise) {
  static float across[CELL][CELL];
  int width = glyph->width + 2 * PAD, height = glyph->rows + 2 * PAD;
  double blur = 0.85 + 0.3 * uniform();
  float weights[9], total = 0;
  for (int i = -4; i <= 4; i++) total += weights[i + 4] = exp(-i * i / (2 * blur * blur));

  memset(across, 0, height * sizeof across[0]);
  for (int y = 0; y < glyph->rows; y++)
    for (int x = 0; x < glyph->width; x++)
      for (int i = -4; i <= 4; i++)
        across[y + PAD][x + PAD + i] += weights[i + 4] * glyph->buffer[y * glyph->pitch + x];

  for (int y = 0; y < height; y++)
    for (int x = 0; x < width; x++) {
      float ink = 0;
      for (int i = -4; i <= 4; i++)
        if (y + i >= 0 && y + i < height) ink += weights[i + 4] * across[y + i][x];
      ink /= 255 * total * total;
      if (ink < 0.02) continue;
      int gray = 235 - 215 * ink + noise * normal() * 2 * sqrt(ink * (1 - ink) + 0.001);
      unsigned char *pixel = &page[top + y - PAD][left + x - PAD];
      if (gray < *pixel) *pixel = gray < 0 ? 0 : gray;
    }
}

static void add_faults(int number) {
  for (int speck = 0; number % 10 == 3 && speck < 300; speck++) {
    int left = 10 + uniform() * (WIDTH - 20), top = 10 + uniform() * (HEIGHT - 20);
    double radius = 0.5 + 3 * uniform();
    for (int y = -4; y <= 4; y++)
      for (int x = -4; x <= 4; x++)
        if (hypot(x, y) < radius + 0.3 * normal()) page[top + y][left + x] = 40;
  }

  int row = FIRST_LINE + LINE * (number + 3) - 20, lost = 1 + number / 13;
  if (number % 13 == 5) memmove(page[row], page[row + lost], (HEIGHT - row - lost) * WIDTH);
  if (number == 11) memset(page[row], 235, WIDTH);
  for (int y = 0; number % 17 == 7 && y < HEIGHT; y++) memset(&page[y][1000 + 50 * number], 30, 2);
}

int main(int count, char **args) {
  FT_Library library;
  FT_Face font;
  if (count != 3 || FT_Init_FreeType(&library) || FT_New_Face(library, args[1], 0, &font)) {
    fputs("usage: stack FONT.ttf NOISE\n", stderr);
    return 2;
  }

  FT_Set_Char_Size(font, 0, 10 * 64, 600, 600);
  for (int number = 0; number < 40; number++) {
    state = 0x9e3779b97f4a7c15 * (number + 1);
    for (int y = 0; y < HEIGHT; y++)
      for (int x = 0; x < WIDTH; x++) page[y][x] = 232 + (random_bits() >> 61);

    FT_GlyphSlot glyph = font->glyph;
    for (int y = FIRST_LINE; y < HEIGHT - 350; y += LINE)
      for (double x = 300; x < WIDTH - 350; x += glyph->advance.x / 64.0 + 12) {
        FT_Vector fraction;
        fraction.x = random_bits() >> 58;
        fraction.y = random_bits() >> 58;
        FT_Set_Transform(font, NULL, &fraction);
        FT_Load_Char(font, 'a' + (random_bits() >> 20) % 26, FT_LOAD_RENDER | FT_LOAD_NO_HINTING);
        print_letter(&glyph->bitmap, x + glyph->bitmap_left, y - glyph->bitmap_top, atof(args[2]));
      }

    add_faults(number);
    char name[16];
    sprintf(name, "p%02d.pgm", number);
    FILE *file = fopen(name, "wb");
    if (!file) return perror(name), 1;
    fprintf(file, "P5\n%d %d\n255\n", WIDTH, HEIGHT);
    if (!fwrite(page, sizeof page, 1, file) || fclose(file)) return perror(name), 1;
  }
}
