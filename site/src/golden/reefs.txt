pool-1 to 99: 54d9c534d436
pool-100 to 198: 27f835355fa6
pool-199 to 297: 9092eb40a8c5
pool-298 to 396: 2234fa8eacaf
pool-397 to 495: b71f3a02e5d2
pool-496 to 594: f3fd4d535684
pool-595 to 693: f847cd65603b
pool-694 to 792: f13d52885344
pool-793 to 891: 5b3a7e5a0784
pool-892 to 990: 0607a9f8ca60
pool-991 to 1089: 4fde1ed13a04
pool-1090 to 1188: 2cdf395b0731
pool-1189 to 1287: d4c3f16ff091
pool-1288 to 1386: 9dafd7d081ab
pool-1387 to 1485: 7b1056f551ba
pool-1486 to 1584: a98395d5f63f
pool-1585 to 1683: 8d6cf0b16ed0
pool-1684 to 1782: 867292926a54
pool-1783 to 1881: c66ce6b4f3bb
pool-1882 to 1980: 3c6817e4c9c1
pool-1981 to 2079: 36f99f8f971a
pool-2080 to 2178: 111f39e3209d
pool-2179 to 2277: a24cf4c37866
pool-2278 to 2376: f8adc4bd9dd2
pool-2377 to 2475: 878205e53ef4
pool-2476 to 2574: 6a45976d0723
pool-2575 to 2673: ae51ef4668aa
pool-2674 to 2772: fb3cf5f2ba8a
pool-2773 to 2871: 209995eee0d6
pool-2872 to 2970: 1cd3f8d63154
pool-2971 to 3069: 3781dda92c00
pool-3070 to 3168: 06f398e4a007
pool-3169 to 3267: dc773fc22a78
pool-3268 to 3366: b8024aac21b2
pool-3367 to 3465: 8f80ec84e767
pool-3466 to 3564: be2bd0af6b58
pool-3565 to 3663: a063d7dd0bf2
pool-3664 to 3762: ef30014e7091
pool-3763 to 3861: eb7542843cef
pool-3862 to 3960: fc8672727bcd
pool-3961 to 4059: 76ab72e77787
pool-4060 to 4158: 16e65c06f93a
pool-4159 to 4257: f268a240ba1f
pool-4258 to 4356: 835bbb5fd076
pool-4357 to 4455: 1945ce3fc8dc
pool-4456 to 4554: 6dc0855b66dc
pool-4555 to 4653: 4f3ce7dd417d
pool-4654 to 4752: 0717e6d8b24f
pool-4753 to 4851: c2de7b5c7565
pool-4852 to 4950: d7166b41370c
pool-4951 to 5049: 861bb25d4ac1
pool-5050 to 5148: 786647acd18c
pool-5149 to 5247: c6a9c308b7b2
pool-5248 to 5346: 8aa3ce69d72d
pool-5347 to 5445: 6ed208acd2f8
pool-5446 to 5544: bc59f23db322
pool-5545 to 5643: bf75aad38f62
pool-5644 to 5742: 3277d3b34090
pool-5743 to 5841: 237c59238019
pool-5842 to 5940: f1a1d1b69442
pool-5941 to 6039: dd635078e05a
pool-6040 to 6138: 68c106ece773
pool-6139 to 6237: 4f6772344879
pool-6238 to 6336: 69115eedd7ba
pool-6337 to 6435: 4e6415b6120f
pool-6436 to 6534: 619ed2d457d3
pool-6535 to 6633: 1774e751d8a4
pool-6634 to 6732: 754d19d6f057
pool-6733 to 6831: d44d8b539b31
pool-6832 to 6930: 654584d68fa2
pool-6931 to 7029: e2aec9ce8bda
pool-7030 to 7128: 2330e9137305
pool-7129 to 7227: feea401aae46
pool-7228 to 7326: aad417c8aec8
pool-7327 to 7425: 762fca16188f
pool-7426 to 7524: 86ae107fcb8f
pool-7525 to 7623: dda36f64ddd2
pool-7624 to 7722: a9fbbbcfa8c2
pool-7723 to 7821: aa8e19ca5952
pool-7822 to 7920: c92e6c0f5761
pool-7921 to 8019: 741b9b65faaa
pool-8020 to 8118: bf8f8e28cfa6
pool-8119 to 8217: ca1f5d46c286
pool-8218 to 8316: 32e03c9bd394
pool-8317 to 8415: de90e2655b3d
pool-8416 to 8514: bbe9d74d428c
pool-8515 to 8613: 7d4bb7f57c88
pool-8614 to 8712: 7aef6640c4b9
pool-8713 to 8811: 15be4e018410
pool-8812 to 8910: 9bd76284b3c0
pool-8911 to 9009: 167d7326850d
pool-9010 to 9108: 86e78c5f1bc7
pool-9109 to 9207: 984d15204382
pool-9208 to 9306: 722e7aab2ed1
pool-9307 to 9405: 8f70aa60d6da
pool-9406 to 9504: 97dd2f0199e3
pool-9505 to 9603: 3765b4a88306
pool-9604 to 9702: 88050dce933e
pool-9703 to 9801: b792348b4097
pool-9802 to 9900: 70d64e47d129
pool-9901 to 9999: a22a3caa6aa4
lagoon-1 to 99: f1e04d8bc081
lagoon-100 to 198: ba08b61f788a
lagoon-199 to 297: 7665769554ff
lagoon-298 to 396: 0038e61e8992
lagoon-397 to 495: 9e070713bf3f
lagoon-496 to 594: a5c36880e19b
lagoon-595 to 693: 4cf8c6507af9
lagoon-694 to 792: 58860c049460
lagoon-793 to 891: e2528590fd9e
lagoon-892 to 990: 51830d647ffb
lagoon-991 to 1089: 86b4ebbb60cd
lagoon-1090 to 1188: ba4cf9b90185
lagoon-1189 to 1287: e279aac7f676
lagoon-1288 to 1386: 9cae7b8fd43e
lagoon-1387 to 1485: 14050edb6d12
lagoon-1486 to 1584: 2296285c0d2d
lagoon-1585 to 1683: 5cfb83c12d4f
lagoon-1684 to 1782: 6f7a16f618d5
lagoon-1783 to 1881: 97f53b6ad644
lagoon-1882 to 1980: 65d152c39ccc
lagoon-1981 to 2079: 4a8bd5328b7f
lagoon-2080 to 2178: d95aca47e334
lagoon-2179 to 2277: d35d2c004a3c
lagoon-2278 to 2376: 8704ba50521e
lagoon-2377 to 2475: 356ddbe35eb5
lagoon-2476 to 2574: 1871282d1819
lagoon-2575 to 2673: 92eb725a12ff
lagoon-2674 to 2772: 2c18d382df03
lagoon-2773 to 2871: 585515d5e371
lagoon-2872 to 2970: e17e98570cbe
lagoon-2971 to 3069: 7072165a013b
lagoon-3070 to 3168: 861a143996d3
lagoon-3169 to 3267: 771e7f1bd959
lagoon-3268 to 3366: 7f4e77466e95
lagoon-3367 to 3465: 27d233e4c144
lagoon-3466 to 3564: 02a0915afbc4
lagoon-3565 to 3663: 0f153fe00ee9
lagoon-3664 to 3762: d36c917a40f7
lagoon-3763 to 3861: aed650d0802c
lagoon-3862 to 3960: 49ae8f830361
lagoon-3961 to 4059: 431c3cdf03c3
lagoon-4060 to 4158: 497f4c30cd9f
lagoon-4159 to 4257: f3d7b0233264
lagoon-4258 to 4356: dbd1ed4f039b
lagoon-4357 to 4455: 2618675ded4d
lagoon-4456 to 4554: 1e3b0d4bf86c
lagoon-4555 to 4653: a70196d1da51
lagoon-4654 to 4752: 34f65e63fcf7
lagoon-4753 to 4851: b0511835148d
lagoon-4852 to 4950: 180d8769e921
lagoon-4951 to 5049: 47034e22139e
lagoon-5050 to 5148: 75bb10be71d3
lagoon-5149 to 5247: 1d1e2be0c983
lagoon-5248 to 5346: 1c8c6c3d74c0
lagoon-5347 to 5445: 93229f2bbbbb
lagoon-5446 to 5544: dc2228b18008
lagoon-5545 to 5643: fad8a0009bec
lagoon-5644 to 5742: 6dc9c522700b
lagoon-5743 to 5841: 165083fcdf3e
lagoon-5842 to 5940: 4711812cd316
lagoon-5941 to 6039: 3c93fc8269a4
lagoon-6040 to 6138: f0fa70bf63f2
lagoon-6139 to 6237: 48818ea45daa
lagoon-6238 to 6336: 92cabcd3ac2a
lagoon-6337 to 6435: e1e01ae3cfa5
lagoon-6436 to 6534: 2593cc4d303d
lagoon-6535 to 6633: db946e9ac0f4
lagoon-6634 to 6732: 3483fe07e99f
lagoon-6733 to 6831: 3fc656e4a15b
lagoon-6832 to 6930: b9b4ecb20861
lagoon-6931 to 7029: 84c209dcf15d
lagoon-7030 to 7128: ef7d5937465f
lagoon-7129 to 7227: 4a3f66a65048
lagoon-7228 to 7326: fc485082566e
lagoon-7327 to 7425: 9babc24a1634
lagoon-7426 to 7524: 1a82da45710f
lagoon-7525 to 7623: 4421a40ccbc7
lagoon-7624 to 7722: 9e90ca9dfecf
lagoon-7723 to 7821: 108db1a8074e
lagoon-7822 to 7920: e3f810ca75c4
lagoon-7921 to 8019: 45753a2681ef
lagoon-8020 to 8118: 0506cc3284a2
lagoon-8119 to 8217: c93f3a1182ce
lagoon-8218 to 8316: 096b39a8a8cd
lagoon-8317 to 8415: 29489e24829e
lagoon-8416 to 8514: b1b1edaf1404
lagoon-8515 to 8613: b7c20e758cfa
lagoon-8614 to 8712: 6011bd1a6b6d
lagoon-8713 to 8811: cc2c041a0db7
lagoon-8812 to 8910: 2dd7c5df9fd0
lagoon-8911 to 9009: 239ab6e1d0b2
lagoon-9010 to 9108: d5e09981b4b1
lagoon-9109 to 9207: 468066b37dfd
lagoon-9208 to 9306: 276830ffaa00
lagoon-9307 to 9405: 1d17f5bef6fb
lagoon-9406 to 9504: 38aae285ccac
lagoon-9505 to 9603: 40924a0b7ade
lagoon-9604 to 9702: b4ddb7bbdd22
lagoon-9703 to 9801: 91694e013296
lagoon-9802 to 9900: 0ab38b52c5b5
lagoon-9901 to 9999: c4642974d1a5
shelf-1 to 99: 5d9de50fd342
shelf-100 to 198: fa57239724e2
shelf-199 to 297: e8b313248a9c
shelf-298 to 396: 546b88bf35c3
shelf-397 to 495: 4ca367ffde64
shelf-496 to 594: 5518a966ac81
shelf-595 to 693: 660ed0f1e081
shelf-694 to 792: 60e7644ae730
shelf-793 to 891: 96b771e08784
shelf-892 to 990: cf167f7a5b09
shelf-991 to 1089: a19347947d49
shelf-1090 to 1188: 8629097a1cc8
shelf-1189 to 1287: a1e9c4ce40b5
shelf-1288 to 1386: 44550d58ad8a
shelf-1387 to 1485: 2e12b38f58cc
shelf-1486 to 1584: 699cb0cf07b2
shelf-1585 to 1683: 71dc4b1c1bba
shelf-1684 to 1782: 3c4fbd78f800
shelf-1783 to 1881: a910f990dd8b
shelf-1882 to 1980: 28f25bd2b823
shelf-1981 to 2079: 77d274d7c516
shelf-2080 to 2178: 2e8b339560fe
shelf-2179 to 2277: 0b6e24589ec0
shelf-2278 to 2376: 0c6108fbec42
shelf-2377 to 2475: 0b70edc8455e
shelf-2476 to 2574: 24f985399196
shelf-2575 to 2673: 58d4bb80c7d1
shelf-2674 to 2772: a18fb472ba85
shelf-2773 to 2871: 128c77d7de6d
shelf-2872 to 2970: ae7c5eedb9cb
shelf-2971 to 3069: b2e73575f828
shelf-3070 to 3168: 63f63f67fee3
shelf-3169 to 3267: 6b187531b6e9
shelf-3268 to 3366: 7b591afa8a84
shelf-3367 to 3465: 57fbf57b0696
shelf-3466 to 3564: 62f8422f0d14
shelf-3565 to 3663: 32133876257e
shelf-3664 to 3762: 0e432c7e65fc
shelf-3763 to 3861: a9d161d96549
shelf-3862 to 3960: 96fcc54eee4a
shelf-3961 to 4059: 8c982372ea1d
shelf-4060 to 4158: 4bd895885662
shelf-4159 to 4257: f96490fa6fee
shelf-4258 to 4356: f74457c1351b
shelf-4357 to 4455: fbcc7c90f9a9
shelf-4456 to 4554: 9df15b16c1ff
shelf-4555 to 4653: 807f00fbe65f
shelf-4654 to 4752: 061763e8426d
shelf-4753 to 4851: 346a7baf0d46
shelf-4852 to 4950: 6008ab6929fd
shelf-4951 to 5049: 9fd0e24ec1d0
shelf-5050 to 5148: 284532690b99
shelf-5149 to 5247: 9a2e419bfc60
shelf-5248 to 5346: b4320c5d95e3
shelf-5347 to 5445: b72f8b20dc02
shelf-5446 to 5544: 80b4aca69a0b
shelf-5545 to 5643: 41017c4b9d39
shelf-5644 to 5742: 029d6efee13d
shelf-5743 to 5841: d0e9cc8ff115
shelf-5842 to 5940: 2946c222dc89
shelf-5941 to 6039: 5ac8e6347191
shelf-6040 to 6138: 290bb63caf06
shelf-6139 to 6237: 4963deec0c2c
shelf-6238 to 6336: 197ab86f9728
shelf-6337 to 6435: 0b9eb77f1558
shelf-6436 to 6534: 0db2508e1ee1
shelf-6535 to 6633: 213a31d2dc13
shelf-6634 to 6732: cdf3f3336fa0
shelf-6733 to 6831: 4f83bca8c3fd
shelf-6832 to 6930: d705cc9762e9
shelf-6931 to 7029: c9ac01e3c5d3
shelf-7030 to 7128: 07d6058bec86
shelf-7129 to 7227: 1c144a638a2f
shelf-7228 to 7326: d110d44e3e68
shelf-7327 to 7425: a8341b55c159
shelf-7426 to 7524: 460631afab7f
shelf-7525 to 7623: ef1768cb1273
shelf-7624 to 7722: f81c541fa46d
shelf-7723 to 7821: 3f264859ab7b
shelf-7822 to 7920: f25ea320c4fe
shelf-7921 to 8019: bbfda000f649
shelf-8020 to 8118: 7e92e08c208a
shelf-8119 to 8217: fbc4f86f7a09
shelf-8218 to 8316: 088d4dbc7a6e
shelf-8317 to 8415: 67019e4bb209
shelf-8416 to 8514: 7c267337b54e
shelf-8515 to 8613: 12b633d63ecc
shelf-8614 to 8712: a844d0442380
shelf-8713 to 8811: 306c8a35ae4a
shelf-8812 to 8910: 7f2c0d38d233
shelf-8911 to 9009: da27cbac9d35
shelf-9010 to 9108: 2e4fc4dda6e8
shelf-9109 to 9207: 35c6b4a248ba
shelf-9208 to 9306: b6ef9cf0d70f
shelf-9307 to 9405: 9103edde8c03
shelf-9406 to 9504: 72f2f6dba966
shelf-9505 to 9603: adf6c950174d
shelf-9604 to 9702: c1c9417d4023
shelf-9703 to 9801: 3a01c05a2e13
shelf-9802 to 9900: a5ca7d2695f3
shelf-9901 to 9999: 3fb6b6b969d7
trench-1 to 99: aed0d39049b8
trench-100 to 198: ad90f63bb9b1
trench-199 to 297: c91c90c89940
trench-298 to 396: 237917e6c6d2
trench-397 to 495: 96000ec5b970
trench-496 to 594: 3671ccb02a9b
trench-595 to 693: a5a5bce3b6f3
trench-694 to 792: c97fa62050d4
trench-793 to 891: 5b87beedd0a9
trench-892 to 990: c1571734ce49
trench-991 to 1089: 2ae873a23a4c
trench-1090 to 1188: 37501c81c4be
trench-1189 to 1287: b59952b9dcd9
trench-1288 to 1386: 2d6b19b192d6
trench-1387 to 1485: accfea63e7a3
trench-1486 to 1584: abb73ba1d3a3
trench-1585 to 1683: 9911996dd726
trench-1684 to 1782: 63db3c369e47
trench-1783 to 1881: bcb556b2eaed
trench-1882 to 1980: 27a4100c3518
trench-1981 to 2079: 91570ae2ff86
trench-2080 to 2178: 65775ee6ae24
trench-2179 to 2277: 3de2f12416fe
trench-2278 to 2376: 82c918beb8ee
trench-2377 to 2475: db8e3bf220a8
trench-2476 to 2574: 6624a8dcade3
trench-2575 to 2673: 60691f798be3
trench-2674 to 2772: 57a8448cae9a
trench-2773 to 2871: ee66b498e62f
trench-2872 to 2970: 860f9283a82a
trench-2971 to 3069: 67bdbc4edc5a
trench-3070 to 3168: f1855df80d2f
trench-3169 to 3267: 8902683da3ea
trench-3268 to 3366: b018bbf40ad6
trench-3367 to 3465: c17bc0d4aa7e
trench-3466 to 3564: e69b4d0691d1
trench-3565 to 3663: 7f555f670af9
trench-3664 to 3762: cc80736f87f1
trench-3763 to 3861: 878f39e89ca0
trench-3862 to 3960: 5bd8f9afebef
trench-3961 to 4059: 63b800874988
trench-4060 to 4158: db2710f731d1
trench-4159 to 4257: f392788a8fc8
trench-4258 to 4356: a65b2fe72652
trench-4357 to 4455: 5fa51db7e98b
trench-4456 to 4554: 69b5f0aa001e
trench-4555 to 4653: e73781ca8c39
trench-4654 to 4752: 3d2c01431ce9
trench-4753 to 4851: 0b3bbc6bc453
trench-4852 to 4950: b5b35cb63241
trench-4951 to 5049: 0f736448ddbc
trench-5050 to 5148: ee12f817b2d9
trench-5149 to 5247: 0f9131e6bef0
trench-5248 to 5346: 7068c7ae6c12
trench-5347 to 5445: a2cec641ef89
trench-5446 to 5544: 4e88577ee33c
trench-5545 to 5643: a31209447321
trench-5644 to 5742: afa5655d9f1c
trench-5743 to 5841: cf1fde23405b
trench-5842 to 5940: a040a995ad7b
trench-5941 to 6039: f720412ab4f0
trench-6040 to 6138: 2f49f3c282fd
trench-6139 to 6237: bd067e61d804
trench-6238 to 6336: c75083810890
trench-6337 to 6435: 3081f7e7dca1
trench-6436 to 6534: 66612efd0b41
trench-6535 to 6633: 15ecbd02c0a6
trench-6634 to 6732: b0fda1cd2e77
trench-6733 to 6831: 0423a8fa7a7b
trench-6832 to 6930: 6bfa5fb32ef7
trench-6931 to 7029: 7ffda934c9d7
trench-7030 to 7128: 99347f921604
trench-7129 to 7227: 7948e59de2bc
trench-7228 to 7326: 5ea70b10512b
trench-7327 to 7425: 13e7f1778760
trench-7426 to 7524: 9d4c6cb22b75
trench-7525 to 7623: 7a3060a16a74
trench-7624 to 7722: f7c8a967a215
trench-7723 to 7821: 09ee93943ba7
trench-7822 to 7920: af0c27332a3c
trench-7921 to 8019: 7ca520a99c6e
trench-8020 to 8118: 88eb565524b4
trench-8119 to 8217: 720766f4cd21
trench-8218 to 8316: c01a4228673a
trench-8317 to 8415: 56d19532e6f0
trench-8416 to 8514: 19dc61d27a96
trench-8515 to 8613: 3a766c5b2bff
trench-8614 to 8712: 7ff0bf8d0f96
trench-8713 to 8811: 9d6efa9b7e37
trench-8812 to 8910: 876fdc6ef73d
trench-8911 to 9009: 47f6eb3b2348
trench-9010 to 9108: bd0c60f0de33
trench-9109 to 9207: 9e1983a59498
trench-9208 to 9306: 91aed7b2026a
trench-9307 to 9405: 9df6300cd71f
trench-9406 to 9504: 7cc753632cba
trench-9505 to 9603: fc3dc506cf2a
trench-9604 to 9702: a14aea25ddc7
trench-9703 to 9801: 7c1b62243078
trench-9802 to 9900: 6a44920fa0ac
trench-9901 to 9999: 77c1a1fa1d99
