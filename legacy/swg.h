/* The surf club's packer and unpacker for wave grids. FORMAT.md describes the bytes. */
#ifndef SWG_H
#define SWG_H

#include <stddef.h>
#include <stdint.h>

#define SWG_MAX_ROWS 255
#define SWG_MAX_ENERGY (255UL * 65535UL)

enum swg_status {
  SWG_OK,
  SWG_END, /* There are no more grids. */
  SWG_BAD_MAGIC,
  SWG_BAD_CHECKSUM,
  SWG_BAD_LAYOUT,
  SWG_BAD_SKIP,
  SWG_TRUNCATED,
  SWG_TOO_STRONG
};

struct swg_layout {
  uint16_t sectors;
  uint8_t rows;
  uint16_t periods[SWG_MAX_ROWS]; /* In tenths of a second. */
};

const char *swg_message(enum swg_status status);

/* A grid is an array of this many cells, one row after another. */
size_t swg_cell_count(const struct swg_layout *layout);

struct swg_packer {
  struct swg_layout layout;
  uint8_t *out;
  size_t size; /* How much of out has been written. */
};

/* To pack, call begin with room for swg_pack_bound bytes, then add each grid, and then end. */
size_t swg_pack_bound(const struct swg_layout *layout, size_t grids);
enum swg_status swg_pack_begin(struct swg_packer *p, const struct swg_layout *layout, uint8_t *out);
enum swg_status swg_pack_grid(struct swg_packer *p, uint32_t time, const uint32_t *cells);
void swg_pack_end(struct swg_packer *p);

struct swg_unpacker {
  struct swg_layout layout;
  const uint8_t *at, *end;
};

/* To unpack, call begin, and then read grids until SWG_END. The file has to stay in memory. */
enum swg_status swg_unpack_begin(struct swg_unpacker *u, const uint8_t *file, size_t size);
enum swg_status swg_unpack_grid(struct swg_unpacker *u, uint32_t *time, uint32_t *cells);

#endif
