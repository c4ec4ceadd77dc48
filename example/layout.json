{
  "encoding": "cp850",
  "header": {
    "size": 8,
    "constants": [{ "offset": 0, "hex": "48455244" }],
    "slot_count": { "offset": 4, "size": 2, "type": "unsigned" },
    "live_count": { "offset": 6, "size": 2, "type": "unsigned" }
  },
  "record": {
    "size": 24,
    "live": { "offset": 0, "hex": "20" },
    "deleted": { "offset": 0, "hex": "2a" },
    "tag": { "offset": 1, "size": 8, "type": "text" },
    "fields": {
      "name": { "offset": 9, "size": 12, "type": "text" },
      "weight": { "offset": 21, "size": 2, "type": "unsigned" }
    }
  }
}
