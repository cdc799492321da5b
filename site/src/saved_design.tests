// It has a renamed dye, a removed one, one whose adding was undone, a jar and a kept sequence.
test "a design that an earlier page saved is written back just as it was" {
  ochre = `{"name":"Ochre","color":"#f5bc1f","other_id":"gold"}`
  saved = `{"motifs":[{"name":"Plain","art":{"drawn":[]},`
    + `"regions":[{"name":"Ground","target":"#f0b51c"}],"kept_steps":[{"dip":{"dye":`
    + ochre
    + `,"strength":4,"amounts":{"dye":210,"water":140}}},"dry"]}],`
    + `"chosen":0,"cloth_color":"#faf5e8","dyes":[`
    + ochre
    + `],"tolerance":"close","weight":700,"stock":{"jars":{"gold":{"percent":30,"holds":-160}},`
    + `"ledger":{"version":1,"drawn":{"gold":210}}},`
    + `"removed":[{"name":"Indigo","color":"#2a3f8f"}],"undone_ids":["violet"]}`
  expect json.encode(json.decode<Design>(saved)) == saved
}
