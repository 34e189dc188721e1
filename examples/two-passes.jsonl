# Two files are read twice through one descriptor, with a sample every ten minutes.
{"converter": "sonarconv", "inputs": [{"name": "a.raw", "size": 900000000}, {"name": "b.raw", "size": 900000000}]}
{"at": 0, "open": [{"fd": 3, "file": "a.raw", "offset": 50000000}]}
{"at": 600, "open": [{"fd": 3, "file": "a.raw", "offset": 200000000}]}
{"at": 1200, "open": [{"fd": 3, "file": "a.raw", "offset": 350000000}]}
{"at": 1800, "open": [{"fd": 3, "file": "a.raw", "offset": 500000000}]}
{"at": 2400, "open": [{"fd": 3, "file": "a.raw", "offset": 650000000}]}
{"at": 3000, "open": [{"fd": 3, "file": "a.raw", "offset": 800000000}]}
# The descriptor is reused. This isn't a rewind.
{"at": 3600, "open": [{"fd": 3, "file": "b.raw", "offset": 50000000}]}
{"at": 4200, "open": [{"fd": 3, "file": "b.raw", "offset": 200000000}]}
{"at": 4800, "open": [{"fd": 3, "file": "b.raw", "offset": 350000000}]}
# A hop to the header.
{"at": 5400, "open": [{"fd": 3, "file": "b.raw", "offset": 512}]}
{"at": 6000, "open": [{"fd": 3, "file": "b.raw", "offset": 650000000}]}
{"at": 6600, "open": [{"fd": 3, "file": "b.raw", "offset": 800000000}]}
# The second pass begins.
{"at": 7200, "open": [{"fd": 3, "file": "a.raw", "offset": 50000000}]}
{"at": 7800, "open": [{"fd": 3, "file": "a.raw", "offset": 200000000}]}
{"at": 8400, "open": [{"fd": 3, "file": "a.raw", "offset": 350000000}]}
{"at": 9000, "open": [{"fd": 3, "file": "a.raw", "offset": 500000000}]}
{"at": 9600, "open": [{"fd": 3, "file": "a.raw", "offset": 650000000}]}
{"at": 10200, "open": [{"fd": 3, "file": "a.raw", "offset": 800000000}]}
{"at": 10800, "open": [{"fd": 3, "file": "b.raw", "offset": 50000000}]}
{"at": 11400, "open": [{"fd": 3, "file": "b.raw", "offset": 200000000}]}
{"at": 12000, "open": [{"fd": 3, "file": "b.raw", "offset": 350000000}]}
{"at": 12600, "open": [{"fd": 3, "file": "b.raw", "offset": 500000000}]}
{"at": 13200, "open": [{"fd": 3, "file": "b.raw", "offset": 650000000}]}
{"at": 13800, "open": [{"fd": 3, "file": "b.raw", "offset": 800000000}]}
{"at": 14400, "end": "succeeded"}
