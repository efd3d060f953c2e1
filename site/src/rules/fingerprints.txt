1 to 100: 84ab9617c492700a
101 to 200: 7906a86c5b9263b4
201 to 300: a739ecef3b8edab2
301 to 400: 4357cc212cb089a9
401 to 500: af3e094ae9e3d3f9
501 to 600: b1b843350bd7aba6
601 to 700: 66b75db213cf07b1
701 to 800: 09ca09dd8fef7eb5
801 to 900: a00811d24073ef1a
901 to 1000: 4a3a1b5eeba9e20b
1001 to 1100: 0950cf5d31a2f0a4
1101 to 1200: 922fef80ebb50017
1201 to 1300: c08d057abcf4ca01
1301 to 1400: bf18ce4c5e4ff1b0
1401 to 1500: cb601b5d5a27fe65
1501 to 1600: 2cb9c9ff7689e4b8
1601 to 1700: db5edb5f4228d340
1701 to 1800: 688a2e0752d9765e
1801 to 1900: 042308314a1f7a15
1901 to 2000: 0f8c4499758d8e29
2001 to 2100: a59a975d193d3c0b
2101 to 2200: 83712c1a4afcbcf6
2201 to 2300: f5a060ba3f7b0a40
2301 to 2400: 8adfd4d80354d696
2401 to 2500: 7bf510d2f1613b4c
2501 to 2600: 4496fc34d7777be0
2601 to 2700: 3e823832f92bac70
2701 to 2800: 61172743e43f7071
2801 to 2900: b1ad486a6f67b9e4
2901 to 3000: 2b9d8aa738d1631d
3001 to 3100: 138f8bb2cee80de1
3101 to 3200: c423899fa77b0c8c
3201 to 3300: 8f1eb90383570f77
3301 to 3400: 6e522f1b44d9a50f
3401 to 3500: 023f90bbf11e8fe4
3501 to 3600: 044c21d44c3f4257
3601 to 3700: e1d9119f5bb268fc
3701 to 3800: 969e726baf339a8b
3801 to 3900: 4dd9442b0eef54af
3901 to 4000: bedd7be3ec5406a9
4001 to 4100: d2ce01000b2f6096
4101 to 4200: c727e7d31efe6302
4201 to 4300: e3074d1f6b2cc36b
4301 to 4400: 6ade342e4975654c
4401 to 4500: 1d82924739b3a71d
4501 to 4600: 0d58f25d9feb6f8a
4601 to 4700: 1616d608184365cf
4701 to 4800: 56da059dfea24ccc
4801 to 4900: 4ef93fd8ce86b0ba
4901 to 5000: 4003900f7e0af41d
5001 to 5100: 4db59ea5e0ee47c3
5101 to 5200: 4e76802fc1e729d8
5201 to 5300: d1918a2b40d6ca28
5301 to 5400: 05060347580b9eda
5401 to 5500: 853495797440222d
5501 to 5600: e1ef512d7fe297dc
5601 to 5700: 76675c497b61a255
5701 to 5800: 0410421c8c8c496c
5801 to 5900: a7eacc448814bbc0
5901 to 6000: d18e4e98567c991a
6001 to 6100: ee04798fbe034fd0
6101 to 6200: c46f646dc4dc2120
6201 to 6300: 1a5a2955dea07060
6301 to 6400: 2d1152afc481e51c
6401 to 6500: b460e1bc6445b198
6501 to 6600: 9b6cacfd76cb2b99
6601 to 6700: 83fbf6487426d5eb
6701 to 6800: be16e86c797c2bf4
6801 to 6900: a0f264f333508a0f
6901 to 7000: 6739550e9f8430cc
7001 to 7100: 5ea04a02bc12ba5f
7101 to 7200: 6e4ee6c574086e52
7201 to 7300: c2990fa673e18191
7301 to 7400: 2ffb20d36803425f
7401 to 7500: 564aee431f2113c0
7501 to 7600: 8d17981d9611e4db
7601 to 7700: 1377c2ba26b6d69d
7701 to 7800: 76e2c05aa401eda1
7801 to 7900: 9ffc0e28f2b89d87
7901 to 8000: 434c75d40f00d588
8001 to 8100: dedb85e4a3bc4e9f
8101 to 8200: 0d1fa4ec410490a4
8201 to 8300: bfc1204995ae090e
8301 to 8400: a91613eb48a91ea6
8401 to 8500: e015c5d8153e2634
8501 to 8600: 4b6c61c960d7ae1c
8601 to 8700: d536a700df8e68a8
8701 to 8800: 026f462302608f7e
8801 to 8900: 831e16fd601306eb
8901 to 9000: 6b00dcf5d1a1fdd1
9001 to 9100: eec380362b449e4d
9101 to 9200: 537ebe9b900bacf2
9201 to 9300: a30c25edde189145
9301 to 9400: 7bbaa83bfd6e60f2
9401 to 9500: 04b1b1bb2476591f
9501 to 9600: e0ffebc7abf9875e
9601 to 9700: a19c1740f7a1ad26
9701 to 9800: a551c8508ae59040
9801 to 9900: f86046acda06da38
9901 to 9999: 6fd61b1dca1e905d
