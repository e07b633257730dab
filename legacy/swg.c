#include "swg.h"

#include <string.h>

static const char magic[4] = {'S', 'W', 'G', '1'};

const char *swg_message(enum swg_status status) {
  switch (status) {
  case SWG_OK: return "no error";
  case SWG_END: return "no more grids";
  case SWG_BAD_MAGIC: return "not a packed grid file";
  case SWG_BAD_CHECKSUM: return "bad checksum";
  case SWG_BAD_LAYOUT: return "bad sectors or periods";
  case SWG_BAD_SKIP: return "bad run of zeros";
  case SWG_TRUNCATED: return "file ends early";
  case SWG_TOO_STRONG: return "energy too large to pack";
  }
  return "unknown status";
}

size_t swg_cell_count(const struct swg_layout *layout) {
  return (size_t)layout->rows * layout->sectors;
}

static int is_valid_layout(const struct swg_layout *layout) {
  unsigned row, previous = 0;

  if (layout->sectors == 0 || 360 % layout->sectors != 0 || layout->rows == 0) return 0;
  for (row = 0; row < layout->rows; row++) {
    if (layout->periods[row] <= previous) return 0;
    previous = layout->periods[row];
  }
  return 1;
}

static uint32_t checksum(const uint8_t *bytes, size_t size) {
  uint32_t crc = 0xFFFFFFFFU;
  int bit;

  while (size--) {
    crc ^= *bytes++;
    for (bit = 0; bit < 8; bit++) crc = (crc >> 1) ^ (crc & 1 ? 0xEDB88320U : 0);
  }
  return ~crc;
}

/* Packing */

static void put(struct swg_packer *p, uint32_t value, int width) {
  for (; width > 0; width--, value >>= 8) p->out[p->size++] = (uint8_t)value;
}

size_t swg_pack_bound(const struct swg_layout *layout, size_t grids) {
  /* The dearest cell is a lone zero, which takes two bytes. */
  size_t grid = 4 + 2 * layout->rows + 2 * swg_cell_count(layout);

  return 7 + 2 * layout->rows + grids * grid + 4;
}

enum swg_status swg_pack_begin(struct swg_packer *p, const struct swg_layout *layout, uint8_t *out) {
  unsigned row;

  if (!is_valid_layout(layout)) return SWG_BAD_LAYOUT;
  p->layout = *layout;
  p->out = out;
  memcpy(out, magic, sizeof magic);
  p->size = sizeof magic;
  put(p, layout->sectors, 2);
  put(p, layout->rows, 1);
  for (row = 0; row < layout->rows; row++) put(p, layout->periods[row], 2);
  return SWG_OK;
}

static void pack_row(struct swg_packer *p, const uint32_t *cells) {
  unsigned sectors = p->layout.sectors, i, zeros = 0;
  uint32_t strongest = 0, scale, level;

  for (i = 0; i < sectors; i++)
    if (cells[i] > strongest) strongest = cells[i];
  scale = (strongest + 254) / 255;
  put(p, scale, 2);
  if (scale == 0) return;

  for (i = 0; i < sectors; i++) {
    level = (cells[i] + scale / 2) / scale;
    if (level > 0) {
      put(p, level, 1);
      zeros = 0;
    } else if (zeros == 0 || zeros == 255) {
      zeros = 1;
      put(p, 0, 1);
      put(p, zeros, 1);
    } else {
      p->out[p->size - 1] = (uint8_t)++zeros; /* Lengthen the run that was just written. */
    }
  }
}

enum swg_status swg_pack_grid(struct swg_packer *p, uint32_t time, const uint32_t *cells) {
  size_t i, count = swg_cell_count(&p->layout);

  for (i = 0; i < count; i++)
    if (cells[i] > SWG_MAX_ENERGY) return SWG_TOO_STRONG;
  put(p, time, 4);
  for (i = 0; i < count; i += p->layout.sectors) pack_row(p, cells + i);
  return SWG_OK;
}

void swg_pack_end(struct swg_packer *p) { put(p, checksum(p->out, p->size), 4); }

/* Unpacking */

static uint32_t number_at(const uint8_t *bytes, int width) {
  uint32_t value = 0;

  while (width--) value = value << 8 | bytes[width];
  return value;
}

/* Returns 0 if the bytes have run out. */
static int get(struct swg_unpacker *u, uint32_t *value, int width) {
  if (u->end - u->at < width) return 0;
  *value = number_at(u->at, width);
  u->at += width;
  return 1;
}

enum swg_status swg_unpack_begin(struct swg_unpacker *u, const uint8_t *file, size_t size) {
  uint32_t sectors, rows, row, period;

  if (size < sizeof magic || memcmp(file, magic, sizeof magic) != 0) return SWG_BAD_MAGIC;
  if (size < sizeof magic + 4) return SWG_TRUNCATED;
  u->at = file + sizeof magic;
  u->end = file + size - 4;
  if (number_at(u->end, 4) != checksum(file, size - 4)) return SWG_BAD_CHECKSUM;

  if (!get(u, &sectors, 2) || !get(u, &rows, 1)) return SWG_TRUNCATED;
  u->layout.sectors = (uint16_t)sectors;
  u->layout.rows = (uint8_t)rows;
  for (row = 0; row < rows; row++) {
    if (!get(u, &period, 2)) return SWG_TRUNCATED;
    u->layout.periods[row] = (uint16_t)period;
  }
  return is_valid_layout(&u->layout) ? SWG_OK : SWG_BAD_LAYOUT;
}

static enum swg_status unpack_row(struct swg_unpacker *u, uint32_t *cells) {
  uint32_t sectors = u->layout.sectors, i = 0, scale, level, zeros;

  memset(cells, 0, sectors * sizeof *cells);
  if (!get(u, &scale, 2)) return SWG_TRUNCATED;
  if (scale == 0) return SWG_OK;

  while (i < sectors) {
    if (!get(u, &level, 1)) return SWG_TRUNCATED;
    if (level > 0) {
      cells[i++] = level * scale;
    } else {
      if (!get(u, &zeros, 1)) return SWG_TRUNCATED;
      if (zeros == 0 || zeros > sectors - i) return SWG_BAD_SKIP;
      i += zeros;
    }
  }
  return SWG_OK;
}

enum swg_status swg_unpack_grid(struct swg_unpacker *u, uint32_t *time, uint32_t *cells) {
  enum swg_status status = SWG_OK;
  size_t row;

  if (u->at == u->end) return SWG_END;
  if (!get(u, time, 4)) return SWG_TRUNCATED;
  for (row = 0; row < u->layout.rows && status == SWG_OK; row++)
    status = unpack_row(u, cells + row * u->layout.sectors);
  return status;
}
