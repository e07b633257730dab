// The C side of legacy.stet.
// files: legacy
// cc: -Ilegacy legacy/swg.c
#include <stdlib.h>
#include <string.h>
#include "stet.h"
#include "swg.h"

struct Unpacker {
  struct swg_unpacker state;
  uint8_t file[];  // An argument only lasts for its call, so the unpacker reads this copy.
};

static StetOutcome refuse(enum swg_status status) { return stet_fail("%s", swg_message(status)); }

static StetOutcome legacy_pack(Header header, RecordList records, StetOutcome ok(Bytes result)) {
  if (header.periods.size > SWG_MAX_ROWS) return refuse(SWG_BAD_LAYOUT);
  struct swg_layout layout = {.sectors = header.sectors, .rows = header.periods.size};
  for (size_t row = 0; row < layout.rows; row++) layout.periods[row] = header.periods.data[row];

  struct swg_packer packer;
  uint8_t *out = stet_allocate(swg_pack_bound(&layout, records.size));
  enum swg_status status = swg_pack_begin(&packer, &layout, out);
  for (size_t i = 0; i < records.size && status == SWG_OK; i++) {
    Record record = records.data[i];
    if (record.cells.size != swg_cell_count(&layout)) return stet_fail("wrong number of cells");
    status = swg_pack_grid(&packer, record.time, record.cells.data);
  }
  if (status != SWG_OK) return refuse(status);

  swg_pack_end(&packer);
  return ok((Bytes){out, packer.size});
}

static StetOutcome legacy_Unpacker_open(Bytes file, StetOutcome ok(Unpacker *result)) {
  Unpacker *self = malloc(sizeof *self + file.size);
  if (!self) abort();
  if (file.size > 0) memcpy(self->file, file.data, file.size);

  enum swg_status status = swg_unpack_begin(&self->state, self->file, file.size);
  if (status == SWG_OK) return ok(self);
  free(self);
  return refuse(status);
}

static Header legacy_Unpacker_header(Unpacker *self) {
  struct swg_layout *layout = &self->state.layout;
  return (Header){.sectors = layout->sectors, .periods = {layout->periods, layout->rows}};
}

static StetOutcome legacy_Unpacker_next_record(Unpacker *self, StetOutcome ok(RecordOrNone result)) {
  size_t count = swg_cell_count(&self->state.layout);
  Record record = {.cells = {stet_allocate(count * sizeof(uint32_t)), count}};
  enum swg_status status = swg_unpack_grid(&self->state, &record.time, record.cells.data);
  if (status != SWG_OK && status != SWG_END) return refuse(status);
  return ok((RecordOrNone){.is_some = status == SWG_OK, .value = record});
}

static void legacy_free_Unpacker(Unpacker *self) { free(self); }
