// Draws line charts against time as SVG, in a grid of panels that's two wide.
#ifndef CHART_H
#define CHART_H

#include <math.h>
#include <stdio.h>
#include "plan.h"

enum { LEFT = 70, TOP = 110, PLOT_WIDTH = 440, PLOT_HEIGHT = 230, COLUMN = 520, ROW = 300 };

// A value at each of a trial's first `count` samples.
typedef struct {
  int count;
  double values[SAMPLES];
} Line;

static const char *const colors[MAX_VARIANTS] = {"#000000", "#0072b2", "#d55e00", "#009e73",
                                                 "#cc79a7", "#e69f00", "#56b4e9", "#888888"};

// Returns 1, 2 or 5 times a power of ten, which divides the span into at most six steps.
static double grid_step(double span) {
  double power = pow(10, floor(log10(span / 6)));
  if (span <= 6 * power) return power;
  if (span <= 6 * 2 * power) return 2 * power;
  if (span <= 6 * 5 * power) return 5 * power;
  return 10 * power;
}

// Writes a label's words, which may hold any punctuation, and closes its <text>.
static void finish_label(FILE *svg, const char *words) {
  for (; *words; words++) {
    if (*words == '&' || *words == '<' || *words == '>') fprintf(svg, "&#%d;", *words);
    else fputc(*words, svg);
  }

  fputs("</text>\n", svg);
}

static void begin_chart(FILE *svg, const char *title, int panel_count) {
  fprintf(svg,
          "<svg xmlns='http://www.w3.org/2000/svg' viewBox='0 0 %d %d' font-family='sans-serif' "
          "font-size='13'>\n<rect width='100%%' height='100%%' fill='white'/>\n"
          "<text x='%d' y='28' font-size='19'>",
          2 * COLUMN + 20, TOP + (panel_count + 1) / 2 * ROW - 20, LEFT);
  finish_label(svg, title);
}

static void draw_key(FILE *svg, int line, const char *name) {
  fprintf(svg, "<text x='%d' y='%d' fill='%s' font-weight='bold'>&#8212; ",
          LEFT + line % 4 * 240, 52 + line / 4 * 19, colors[line]);
  finish_label(svg, name);
}

static void draw_panel(FILE *svg, int panel, const char *title, double seconds, int count, const Line *lines) {
  double low = lines[0].values[0], high = low;
  for (const Line *line = lines; line < lines + count; line++) {
    for (int i = 0; i < line->count; i++) low = fmin(low, line->values[i]), high = fmax(high, line->values[i]);
  }

  // Values that differ only by rounding count as level, since no grid could step between them.
  if (high - low <= 1e-12 * fabs(high)) high += 1;
  double step = grid_step(high - low);
  low = floor(low / step) * step, high = ceil(high / step) * step;
  double scale = PLOT_HEIGHT / (high - low);
  fprintf(svg, "<g transform='translate(%d %d)'>\n<text y='-10' font-weight='bold'>",
          LEFT + panel % 2 * COLUMN, TOP + panel / 2 * ROW);
  finish_label(svg, title);
  for (double value = low; value < high + step / 2; value += step) {
    double y = (high - value) * scale;
    fprintf(svg, "<polyline points='0,%.1f %d,%.1f' stroke='#dddddd'/>\n", y, PLOT_WIDTH, y);
    fprintf(svg, "<text x='-8' y='%.1f' text-anchor='end'>%g</text>\n", y + 4, round(value / step) * step + 0.0);
  }

  for (double time = 0; time <= seconds; time += grid_step(seconds)) {
    fprintf(svg, "<text x='%.1f' y='%d' text-anchor='middle'>%g s</text>\n", time / seconds * PLOT_WIDTH,
            PLOT_HEIGHT + 20, time);
  }

  // The first line is drawn last, so that it's on top.
  for (int line = count - 1; line >= 0; line--) {
    fputs("<polyline points='", svg);
    for (int i = 0; i < lines[line].count; i++) {
      fprintf(svg, "%.1f,%.1f ", i * (double)PLOT_WIDTH / (SAMPLES - 1), (high - lines[line].values[i]) * scale);
    }
    fprintf(svg, "' stroke='%s' stroke-width='1.6' fill='none'/>\n", colors[line]);
  }

  fputs("</g>\n", svg);
}

static void end_chart(FILE *svg) { fputs("</svg>\n", svg); }

#endif
