Q1,1,2,3,4,5,6,7,8,9,10,11,12,13,14,15,16,17,18,19,20,21,22,23,24
A,1.909,0.052,0.403,0.772,0.696,1.074,0.455,1.192,0.367,0.631,0.702,0.971,1.218,0.502,1.100,1.179,1.065,0.851,0.522,1.178,0.837,1.083,0.036,0.046
B,2.017,1.931,0.789,1.238,1.165,1.060,0.908,1.268,0.439,0.417,0.663,0.952,1.068,0.975,0.823,1.045,0.311,0.918,1.138,1.131,1.128,0.603,0.032,0.049
C,0.033,0.032,0.406,1.176,0.514,0.313,1.227,1.222,1.129,0.303,1.107,0.519,1.100,1.227,0.493,1.046,0.610,0.869,0.927,0.935,1.032,0.467,0.047,0.031
D,0.041,0.038,0.681,0.899,1.087,1.197,0.611,1.004,0.534,0.610,0.787,0.530,1.266,0.627,0.395,0.927,0.414,1.296,0.921,1.199,1.185,0.700,0.040,0.038
E,0.048,0.043,0.387,1.269,0.906,0.428,0.972,1.199,0.806,0.345,0.478,0.968,0.774,1.262,0.389,1.271,1.235,0.374,1.165,1.256,0.848,1.223,0.036,0.035
F,0.039,0.046,1.158,0.584,1.077,0.712,0.367,0.313,1.181,0.484,0.496,0.840,0.602,0.993,1.136,0.915,0.722,0.664,1.098,1.251,0.467,0.923,0.047,0.033
G,0.048,0.044,0.872,0.955,1.182,0.828,1.148,1.115,0.808,0.942,0.714,1.100,0.899,0.957,0.731,0.637,0.461,1.225,0.605,1.200,1.113,1.174,0.031,0.034
H,0.034,0.031,0.449,1.274,0.794,1.288,0.639,1.220,0.842,0.904,1.204,0.612,1.011,0.391,0.306,0.558,0.612,0.522,0.845,1.228,0.787,1.193,0.044,0.046
I,0.031,0.032,0.926,0.794,0.580,1.045,0.835,1.091,0.771,0.954,0.643,1.201,1.297,0.703,0.496,1.291,0.713,0.865,0.503,1.228,0.933,0.351,0.036,0.033
J,0.040,0.033,0.376,0.538,0.545,0.599,1.148,1.248,0.657,0.463,1.067,1.090,1.286,0.981,0.927,0.847,0.977,1.259,0.910,0.562,0.613,0.824,0.048,0.033
K,0.037,0.047,1.047,0.531,0.621,0.508,0.859,0.542,1.204,0.554,0.401,0.332,0.362,0.799,0.529,1.131,1.065,1.189,0.915,0.549,0.537,0.721,0.037,0.031
L,0.039,0.032,1.211,0.332,0.606,0.617,1.168,0.422,1.087,0.361,0.913,1.293,0.742,0.589,0.441,1.190,1.071,1.002,0.662,1.031,0.962,0.955,0.033,0.049
M,0.034,0.038,0.759,0.542,0.343,0.778,0.997,1.288,1.196,0.709,1.255,1.074,1.035,0.829,1.260,0.422,0.318,1.298,0.589,0.549,1.266,0.791,0.046,0.031
N,0.032,0.048,0.444,1.019,1.109,0.860,0.478,0.994,1.202,1.024,0.672,0.852,0.876,0.803,0.650,0.454,0.921,1.144,0.393,0.784,0.703,0.368,0.049,0.033
O,0.038,0.033,1.243,0.977,0.921,0.469,1.118,0.355,0.593,0.359,0.491,0.508,0.744,0.724,0.436,1.282,0.682,0.397,1.262,0.590,0.631,0.663,0.058,1.905
P,0.034,0.047,0.954,0.556,0.627,0.691,0.601,0.982,0.323,1.162,0.320,0.628,1.249,0.687,1.130,0.723,1.101,0.328,1.107,1.177,1.253,0.319,0.412,0.058
