// How many microseconds a proxy delays each of one station's probes and echoes by, for 100 rounds.
// They're Python's `random.Random("191071 KIND").random() * 0.02` s, with a KIND such as
// `up probe`. Up is toward the relay. Over these rounds, the delays on its two links happen to
// share nothing.

pub const up_probe: List<Int> = [
  8372, 13014, 3442, 10499, 19604, 5326, 9059, 8573, 5385, 2499, 8142, 327, 14929, 7818, 4312,
  19381, 939, 16025, 16376, 9886, 662, 6296, 9281, 14043, 6687, 14924, 8848, 6190, 6714, 5233, 4311,
  5424, 3752, 14695, 5571, 1804, 9978, 13088, 12002, 17420, 5702, 16968, 10303, 13852, 19116, 18655,
  13735, 3079, 13277, 19118, 17735, 14404, 5665, 18281, 17485, 12614, 19935, 12309, 10606, 11220,
  13192, 4982, 8329, 1891, 10577, 4312, 7547, 17697, 15312, 19703, 18665, 19377, 11879, 16848,
  12187, 10034, 6623, 14484, 1012, 3104, 3625, 622, 11973, 11065, 9272, 11681, 9926, 14302, 5129,
  11328, 4476, 2508, 16661, 11321, 3961, 12602, 12577, 15254, 19406, 14455,
]

pub const up_echo: List<Int> = [
  14433, 16283, 10036, 5339, 13896, 1846, 269, 3984, 7625, 19334, 8648, 19396, 7886, 14867, 2925,
  13931, 2614, 14524, 9158, 17373, 8829, 6248, 834, 12350, 2277, 12358, 8056, 7387, 3815, 5293,
  5637, 10973, 12099, 12982, 12772, 13970, 15037, 7211, 16032, 428, 11801, 6254, 5554, 16059, 1587,
  7286, 2436, 8659, 15441, 572, 13750, 1959, 12031, 10549, 4040, 8344, 8652, 17465, 4829, 4515,
  9616, 5641, 15825, 12464, 17418, 6208, 1773, 7379, 10198, 13061, 17218, 11593, 1349, 17267, 15774,
  7993, 17720, 6698, 807, 1293, 13077, 10672, 10928, 2520, 880, 2137, 4001, 6013, 11467, 15578, 748,
  3821, 18220, 17853, 2329, 6151, 15155, 9125, 12398, 15327,
]

pub const down_probe: List<Int> = [
  7576, 16143, 8339, 15253, 14732, 6211, 14986, 345, 14724, 5043, 8043, 13646, 13457, 525, 2900,
  5866, 8066, 593, 17761, 7000, 14614, 11892, 9911, 6709, 8217, 2459, 16323, 17017, 4821, 3741,
  13113, 271, 13188, 7768, 4522, 19922, 93, 19998, 6961, 1664, 16982, 17127, 15447, 2929, 15679,
  17405, 6050, 14867, 6402, 18325, 16581, 19334, 6522, 12404, 9998, 18751, 1352, 11083, 18075, 5704,
  10272, 19434, 19884, 3055, 2095, 12682, 10539, 12485, 8103, 11633, 19425, 757, 12115, 7107, 13265,
  8630, 13389, 16560, 5318, 4124, 11542, 12293, 6647, 19412, 17488, 19653, 10029, 17993, 16916,
  12174, 19249, 1890, 6677, 13469, 10603, 18737, 4090, 16291, 11094, 18354,
]

pub const down_echo: List<Int> = [
  16271, 7477, 3719, 13058, 3531, 10129, 11391, 9525, 15858, 78, 8734, 14618, 15735, 7264, 17745,
  2908, 14731, 3871, 15072, 3326, 10936, 10110, 18181, 14685, 13732, 1269, 14773, 16747, 5169, 4770,
  14131, 222, 11907, 4854, 14290, 18334, 8654, 11428, 8356, 11599, 10549, 10139, 6981, 8630, 10157,
  14698, 536, 5195, 796, 12419, 284, 19, 709, 4375, 8800, 8485, 16473, 4675, 18832, 9147, 473,
  16025, 18213, 14288, 2978, 2421, 15315, 17873, 5423, 8100, 13272, 18771, 16294, 3378, 4646, 6605,
  10519, 4311, 15077, 5590, 13586, 4612, 1623, 17795, 2401, 12006, 8451, 12997, 13367, 3638, 6088,
  2481, 213, 7966, 18416, 10124, 7805, 17249, 7686, 16854,
]
