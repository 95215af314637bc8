{"stet_version":2,"tempo":104,"progression":[{"root":0,"quality":"major"},{"root":7,"quality":"major"},{"root":9,"quality":"minor"},{"root":4,"quality":"minor"},{"root":5,"quality":"major"},{"root":0,"quality":"major"},{"root":2,"quality":"minor_seventh"},{"root":7,"quality":"major"}],"snap_to":0,"lead":[{"start":0,"end":3,"pitch":76},{"start":3,"end":4,"pitch":74},{"start":4,"end":6,"pitch":72},{"start":6,"end":8,"pitch":67},{"start":8,"end":10,"pitch":71},{"start":10,"end":14,"pitch":74},{"start":16,"end":19,"pitch":72},{"start":19,"end":20,"pitch":71},{"start":20,"end":22,"pitch":69},{"start":22,"end":24,"pitch":64},{"start":24,"end":28,"pitch":67},{"start":34,"end":35,"pitch":60},{"start":35,"end":36,"pitch":62},{"start":36,"end":38,"pitch":65},{"start":38,"end":40,"pitch":69},{"start":40,"end":42,"pitch":67},{"start":42,"end":43,"pitch":64},{"start":43,"end":44,"pitch":67},{"start":44,"end":46,"pitch":72},{"start":46,"end":48,"pitch":76},{"start":48,"end":51,"pitch":77},{"start":51,"end":52,"pitch":76},{"start":52,"end":54,"pitch":74},{"start":54,"end":55,"pitch":69},{"start":55,"end":56,"pitch":72},{"start":56,"end":58,"pitch":71},{"start":58,"end":62,"pitch":74}],"lead_instrument":"flute","has_lead":true,"clearance":3,"stalls":[{"name":"Silk","cloth":0,"instrument":"strings","bars":1,"notes":[{"start":0,"end":8,"pitch":64},{"start":0,"end":8,"pitch":72}],"follows_chords":true,"is_muted":false,"permits":{"shorten":true,"octave":true,"chord_note":true}},{"name":"Mangoes","cloth":1,"instrument":"marimba","bars":1,"notes":[{"start":0,"end":1,"pitch":67},{"start":1,"end":2,"pitch":72},{"start":2,"end":3,"pitch":76},{"start":3,"end":4,"pitch":79},{"start":4,"end":5,"pitch":76},{"start":5,"end":6,"pitch":72},{"start":6,"end":7,"pitch":76},{"start":7,"end":8,"pitch":72}],"follows_chords":true,"is_muted":false,"permits":{"shorten":true,"octave":false,"chord_note":true}},{"name":"Orchids","cloth":2,"instrument":"guitar","bars":1,"notes":[{"start":2,"end":4,"pitch":60},{"start":2,"end":4,"pitch":67},{"start":5,"end":6,"pitch":67},{"start":6,"end":8,"pitch":60}],"follows_chords":true,"is_muted":false,"permits":{"shorten":true,"octave":false,"chord_note":false}},{"name":"Rice","cloth":3,"instrument":"bass","bars":8,"notes":[{"start":0,"end":3,"pitch":48},{"start":3,"end":4,"pitch":48},{"start":4,"end":6,"pitch":43},{"start":6,"end":8,"pitch":48},{"start":8,"end":11,"pitch":43},{"start":11,"end":12,"pitch":43},{"start":12,"end":14,"pitch":50},{"start":14,"end":16,"pitch":47},{"start":16,"end":19,"pitch":45},{"start":19,"end":20,"pitch":45},{"start":20,"end":22,"pitch":40},{"start":22,"end":24,"pitch":45},{"start":24,"end":27,"pitch":40},{"start":27,"end":28,"pitch":40},{"start":28,"end":30,"pitch":47},{"start":30,"end":32,"pitch":43},{"start":32,"end":35,"pitch":41},{"start":35,"end":36,"pitch":41},{"start":36,"end":38,"pitch":48},{"start":38,"end":40,"pitch":45},{"start":40,"end":43,"pitch":48},{"start":43,"end":44,"pitch":48},{"start":44,"end":46,"pitch":43},{"start":46,"end":48,"pitch":40},{"start":48,"end":51,"pitch":38},{"start":51,"end":52,"pitch":38},{"start":52,"end":54,"pitch":45},{"start":54,"end":56,"pitch":41},{"start":56,"end":59,"pitch":43},{"start":59,"end":60,"pitch":43},{"start":60,"end":62,"pitch":45},{"start":62,"end":64,"pitch":47}],"follows_chords":false,"is_muted":false,"permits":{"shorten":true,"octave":true,"chord_note":true}}]}
