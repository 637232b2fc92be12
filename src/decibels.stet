// Turns decibels into a power ratio without floats, which may round either way.

// A ratio from 1 up to 10, times 10^17.
pub type Mantissa = Int where 100_000_000_000_000_000 <= it < 1_000_000_000_000_000_000

// The power ratio of `tenths` of a decibel is this, divided by 10^17, times 10 for each whole 10
// dB.
pub fn mantissa(tenths: Size) -> Mantissa { mantissas[tenths % 100] }

// 10^(dB / 10) for 0.0 to 9.9 dB, rounded down. decibels.tests checks every digit.
const mantissas: [Mantissa; 100] = [
  100_000_000_000_000_000, 102_329_299_228_075_413, 104_712_854_805_089_953,
  107_151_930_523_760_641, 109_647_819_614_318_501, 112_201_845_430_196_343,
  114_815_362_149_688_275, 117_489_755_493_952_954, 120_226_443_461_741_290,
  123_026_877_081_238_153, 125_892_541_179_416_721, 128_824_955_169_313_396,
  131_825_673_855_640_710, 134_896_288_259_165_360, 138_038_426_460_288_483,
  141_253_754_462_275_430, 144_543_977_074_592_751, 147_910_838_816_820_742,
  151_356_124_843_620_816, 154_881_661_891_248_134, 158_489_319_246_111_348,
  162_181_009_735_892_997, 165_958_690_743_756_063, 169_824_365_246_174_435,
  173_780_082_874_937_546, 177_827_941_003_892_280, 181_970_085_860_998_344,
  186_208_713_666_286_744, 190_546_071_796_324_718, 194_984_459_975_804_532,
  199_526_231_496_887_960, 204_173_794_466_952_933, 208_929_613_085_403_948,
  213_796_208_950_223_209, 218_776_162_394_955_256, 223_872_113_856_833_961,
  229_086_765_276_777_304, 234_422_881_531_992_211, 239_883_291_901_949_046,
  245_470_891_568_503_035, 251_188_643_150_958_011, 257_039_578_276_886_380,
  263_026_799_189_538_191, 269_153_480_392_691_571, 275_422_870_333_816_644,
  281_838_293_126_445_381, 288_403_150_312_660_594, 295_120_922_666_638_570,
  301_995_172_040_201_619, 309_029_543_251_359_051, 316_227_766_016_837_933,
  323_593_656_929_628_262, 331_131_121_482_591_094, 338_844_156_139_202_547,
  346_736_850_452_531_639, 354_813_389_233_575_458, 363_078_054_770_101_342,
  371_535_229_097_172_538, 380_189_396_320_561_196, 389_045_144_994_280_601,
  398_107_170_553_497_250, 407_380_277_804_112_730, 416_869_383_470_335_401,
  426_579_518_801_592_658, 436_515_832_240_165_967, 446_683_592_150_963_118,
  457_088_189_614_875_029, 467_735_141_287_198_193, 478_630_092_322_638_343,
  489_778_819_368_446_195, 501_187_233_627_272_285, 512_861_383_991_364_855,
  524_807_460_249_772_597, 537_031_796_370_252_730, 549_540_873_857_624_552,
  562_341_325_190_349_080, 575_439_937_337_156_930, 588_843_655_355_588_967,
  602_559_586_074_357_746, 616_595_001_861_482_166, 630_957_344_480_193_249,
  645_654_229_034_655_515, 660_693_448_007_596_006, 676_082_975_391_981_771,
  691_830_970_918_936_487, 707_945_784_384_137_910, 724_435_960_074_990_063,
  741_310_241_300_917_514, 758_577_575_029_183_768, 776_247_116_628_691_733,
  794_328_234_724_281_502, 812_830_516_164_099_246, 831_763_771_102_671_006,
  851_138_038_202_376_467, 870_963_589_956_080_637, 891_250_938_133_745_529,
  912_010_839_355_909_742, 933_254_300_796_991_043, 954_992_586_021_435_949,
  977_237_220_955_810_682,
]
