serial,machine,shift,lot,result
P001,M1,night,L6,pass
P002,M1,night,L7,pass
P003,M3,night,L7,pass
P004,M1,night,L7,pass
P005,M3,night,L6,pass
P006,M1,day,L6,pass
P007,M3,night,L6,pass
P008,M3,day,L7,pass
P009,M1,night,L7,pass
P010,M3,night,L7,pass
P011,M1,night,L6,pass
P012,M2,night,L6,pass
P013,M1,night,L6,pass
P014,M1,day,L7,pass
P015,M3,night,L6,pass
P016,M3,night,L6,pass
P017,M1,night,L7,pass
P018,M2,day,L7,pass
P019,M2,day,L7,pass
P020,M1,day,L6,pass
P021,M3,day,L7,pass
P022,M3,night,L7,pass
P023,M2,night,L7,pass
P024,M2,day,L7,pass
P025,M3,day,L6,pass
P026,M2,day,L7,pass
P027,M3,day,L7,pass
P028,M3,day,L7,pass
P029,M2,night,L6,pass
P030,M2,night,L6,pass
P031,M1,day,L7,pass
P032,M3,day,L6,pass
P033,M2,night,L6,pass
P034,M3,night,L6,pass
P035,M1,day,L6,pass
P036,M3,night,L7,fail
P037,M2,night,L6,pass
P038,M1,night,L7,pass
P039,M2,day,L7,pass
P040,M2,day,L6,pass
P041,M3,night,L7,pass
P042,M1,night,L7,pass
P043,M1,day,L6,pass
P044,M1,day,L6,pass
P045,M3,night,L6,pass
P046,M1,day,L6,pass
P047,M2,night,L7,pass
P048,M3,night,L7,fail
P049,M3,day,L7,pass
P050,M2,day,L6,pass
P051,M3,night,L7,fail
P052,M3,day,L7,pass
P053,M3,night,L6,pass
P054,M3,night,L6,pass
P055,M3,night,L6,pass
P056,M1,night,L7,pass
P057,M2,night,,pass
P058,M3,night,L7,fail
P059,M3,day,L7,pass
P060,M3,night,L6,pass
P061,M2,day,L6,pass
P062,M1,day,L7,pass
P063,M3,night,L6,pass
P064,M1,night,L6,pass
P065,M2,day,L6,pass
P066,M3,day,L7,pass
P067,M3,night,L6,pass
P068,M2,day,L6,pass
P069,M3,night,L7,fail
P070,M1,night,L6,pass
P071,M1,day,,pass
P072,M3,day,L7,pass
P073,M3,night,L7,pass
P074,M1,night,L7,pass
P075,M3,day,L6,pass
P076,M2,night,L7,pass
P077,M2,day,L6,pass
P078,M2,day,L6,pass
P079,M3,day,L6,pass
P080,M1,night,L6,pass
P081,M1,day,L6,pass
P082,M3,day,L6,pass
P083,M3,night,L7,pass
P084,M1,night,L7,pass
P085,M2,night,L6,pass
P086,M1,night,L7,pass
P087,M2,night,L7,pass
P088,M1,day,L7,pass
P089,M1,night,L6,pass
P090,M3,day,L7,pass
P091,M1,night,L6,pass
P092,M1,day,L6,pass
P093,M3,day,L6,pass
P094,M3,day,L6,pass
P095,M3,night,L7,pass
P096,M1,day,L6,pass
P097,M2,night,L6,pass
P098,M3,night,L7,fail
P099,M1,day,L6,pass
P100,M1,night,L7,pass
P101,M1,night,L6,pass
P102,M1,night,L7,pass
P103,M2,night,L6,pass
P104,M2,day,L7,pass
P105,M3,night,L6,pass
P106,M1,night,L6,pass
P107,M3,day,L7,pass
P108,M2,day,L6,pass
P109,M1,night,L7,pass
P110,M3,night,L7,fail
P111,M1,night,L6,pass
P112,M3,day,L6,pass
P113,M1,night,L6,pass
P114,M1,day,L7,pass
P115,M2,day,L7,pass
P116,M1,day,L7,pass
P117,M3,night,L6,pass
P118,M1,night,L6,pass
P119,M1,day,,fail
P120,M3,night,L6,pass
P121,M3,day,L6,pass
P122,M1,day,L7,pass
P123,M3,day,,pass
P124,M2,night,L7,pass
P125,M2,night,L6,pass
P126,M3,day,L6,pass
P127,M3,night,L7,fail
P128,M2,day,L7,pass
P129,M1,night,L6,pass
P130,M1,day,L7,pass
P131,M1,day,L6,pass
P132,M1,night,L7,pass
P133,M2,night,L6,pass
P134,M2,day,L7,pass
P135,M3,day,L7,pass
P136,M1,night,L7,pass
P137,M2,night,L6,pass
P138,M1,day,L6,pass
P139,M3,night,L7,fail
P140,M2,day,L7,pass
P141,M3,night,L7,pass
P142,M3,day,L7,pass
P143,M3,day,L6,pass
P144,M2,night,L7,pass
P145,M1,night,L7,pass
P146,M1,night,L7,pass
P147,M3,night,L6,pass
P148,M2,day,L7,pass
P149,M3,day,L6,pass
P150,M1,day,L6,pass
P151,M2,night,L6,pass
P152,M2,day,L6,pass
P153,M3,day,L6,pass
P154,M1,day,L6,pass
P155,M2,day,L7,pass
P156,M2,day,L6,pass
P157,M2,day,L6,pass
P158,M2,day,L6,pass
P159,M3,night,L7,pass
P160,M1,night,L7,pass
P161,M1,night,L7,pass
P162,M2,night,L6,pass
P163,M1,night,L6,pass
P164,M1,day,L7,pass
P165,M3,day,L7,pass
P166,M1,night,L7,
P167,M2,night,L6,pass
P168,M3,day,L7,pass
P169,M2,day,L6,pass
P170,M2,day,L6,pass
P171,M3,night,L7,fail
P172,M1,night,L7,pass
P173,M2,night,L7,pass
P174,M3,day,L7,pass
P175,M1,night,L7,pass
P176,M2,day,L6,pass
P177,M2,night,L7,pass
P178,M3,day,L6,pass
P179,M2,night,L6,pass
P180,M2,night,L6,pass
P181,M2,day,L6,pass
P182,M3,night,L7,fail
P183,M1,day,L7,pass
P184,M1,night,L6,pass
P185,M1,day,L7,pass
P186,M1,day,L6,pass
P187,M2,night,L6,pass
P188,M3,night,L6,pass
P189,M2,night,L7,pass
P190,M2,day,L6,pass
P191,M2,night,L6,pass
P192,M3,night,L6,pass
P193,M2,night,L6,pass
P194,M3,day,L7,pass
P195,M2,night,L7,pass
P196,M3,night,L7,fail
P197,M1,night,L6,pass
P198,M2,night,L7,pass
P199,M2,night,L7,pass
P200,M1,day,L7,pass
P201,M2,day,L6,pass
P202,M1,day,L6,pass
P203,M2,day,L7,pass
P204,M3,night,L7,fail
P205,M1,night,L7,pass
P206,M3,day,L6,pass
P207,M3,night,L6,pass
P208,M1,night,L6,pass
P209,M2,day,L6,pass
P210,M1,night,L6,pass
P211,M3,night,L6,pass
P212,M1,day,L7,pass
P213,M2,night,L7,pass
P214,M3,night,L7,fail
P215,M1,day,L7,pass
P216,M2,day,L7,pass
P217,M3,night,L6,pass
P218,M3,night,L7,fail
P219,M3,day,L7,pass
P220,M2,day,L7,pass
P221,M2,day,L6,pass
P222,M3,night,L6,pass
P223,M3,day,L7,pass
P224,M1,day,L6,pass
P225,M2,day,L7,pass
P226,M1,night,L7,pass
P227,M2,day,L6,pass
P228,M3,night,L7,fail
P229,M1,night,L6,pass
P230,M2,day,L7,pass
P231,M2,day,L6,pass
P232,M1,night,L7,pass
P233,M3,night,L6,pass
P234,M1,day,L7,pass
P235,M2,day,L6,pass
P236,M3,day,L7,pass
P237,M1,night,L7,pass
P238,M1,night,L6,pass
P239,M1,night,L7,pass
P240,M2,day,L7,pass
P241,M3,day,L7,pass
P242,M1,night,L7,pass
P243,M2,night,L6,pass
P244,M3,night,L7,pass
P245,M2,night,L7,pass
P246,M1,day,L7,pass
P247,M1,day,L7,pass
P248,M3,day,L6,pass
P249,M1,day,L6,pass
P250,M1,night,L6,pass
P251,M3,night,L7,pass
P252,M3,night,L7,fail
P253,M2,night,L7,pass
P254,M3,night,L6,pass
P255,M3,day,L7,pass
P256,M2,night,L7,pass
P257,M3,night,L6,pass
P258,M2,night,L7,pass
P259,M3,day,L6,pass
P260,M3,night,L6,pass
P261,M2,day,L7,pass
P262,M2,night,L7,pass
P263,M2,day,L6,pass
P264,M3,night,L6,pass
P265,M3,night,L7,pass
P266,M3,night,L7,pass
P267,M2,day,L6,pass
P268,M2,night,L6,pass
P269,M2,night,L7,pass
P270,M1,day,L6,pass
P271,M2,day,L7,pass
P272,M3,day,L6,pass
P273,M1,day,L6,pass
P274,M2,night,L7,pass
P275,M3,day,L7,pass
P276,M1,day,L7,pass
P277,M1,day,L6,pass
P278,M2,night,L7,pass
P279,M1,night,L6,pass
P280,M3,night,L7,fail
P281,M3,night,L6,pass
P282,M1,night,L6,pass
P283,M2,day,L7,pass
P284,M1,night,L7,pass
P285,M1,day,L7,pass
P286,M2,night,L6,pass
P287,M2,day,L7,pass
P288,M1,night,L7,pass
P289,M3,night,L7,pass
P290,M3,day,L6,pass
P291,M3,day,L7,pass
P292,M2,day,L6,pass
P293,M2,day,L6,pass
P294,M1,night,L7,pass
P295,M1,night,L6,pass
P296,M3,night,L6,pass
P297,M3,day,L7,pass
P298,M3,night,L7,pass
P299,M2,night,L7,pass
P300,M2,night,L6,pass
P301,M2,day,L6,pass
P302,M3,night,L7,fail
P303,M1,night,L6,pass
P304,M2,night,L6,pass
P305,M3,day,L6,pass
P306,M3,night,L7,fail
P307,M3,day,L7,pass
P308,M1,day,L6,pass
P309,M2,night,L6,pass
P310,M1,night,L6,pass
P311,M1,day,L6,fail
P312,M2,day,L6,pass
P313,M1,day,L6,pass
P314,M3,day,L7,pass
P315,M1,night,L7,pass
P316,M3,night,L7,fail
P317,M3,day,L6,pass
P318,M2,night,L6,pass
P319,M2,night,L7,pass
P320,M2,night,L6,pass
P321,M3,night,L7,pass
P322,M2,night,L7,pass
P323,M1,night,L7,pass
P324,M2,night,L7,pass
P325,M1,night,L7,pass
P326,M1,day,L6,pass
P327,M2,night,L6,pass
P328,M1,night,L6,pass
P329,M3,day,L7,pass
P330,M1,day,L7,pass
P331,M2,day,L7,pass
P332,M3,night,L7,pass
P333,M1,night,L7,pass
P334,M1,night,L6,pass
P335,M3,day,L7,pass
P336,M1,day,L7,pass
P337,M1,night,L6,pass
P338,M3,night,L6,pass
P339,M1,day,L6,pass
P340,M1,night,L6,pass
P341,M1,day,,pass
P342,M3,day,L6,pass
P343,M2,day,L6,pass
P344,M3,night,L6,pass
P345,M1,day,L6,pass
P346,M1,night,L6,pass
P347,M2,day,L7,pass
P348,M3,night,L6,pass
P349,M3,night,L7,pass
P350,M1,day,L6,pass
P351,M3,night,L6,pass
P352,M3,day,L6,pass
P353,M3,day,L7,pass
P354,M2,night,L7,pass
P355,M2,day,L6,pass
P356,M1,day,L6,pass
P357,M2,day,L6,pass
P358,M2,night,L7,
P359,M2,night,L6,pass
P360,M3,night,L7,fail
P361,M2,day,L6,pass
P362,M1,day,L6,fail
P363,M3,night,L7,pass
P364,M3,day,L6,pass
P365,M1,night,L7,pass
P366,M1,day,L7,pass
P367,M2,day,L6,pass
P368,M1,day,L7,pass
P369,M1,night,L6,pass
P370,M1,day,L6,pass
P371,M2,day,L7,pass
P372,M2,day,L7,pass
P373,M3,night,L7,fail
P374,M1,day,L6,pass
P375,M3,night,L7,fail
P376,M2,day,L7,pass
P377,M2,night,L7,pass
P378,M1,day,L6,pass
P379,M1,night,L7,pass
P380,M3,night,L6,pass
P381,M2,day,L7,pass
P382,M2,day,L6,pass
P383,M3,night,L6,pass
P384,M1,day,L6,pass
P385,M3,night,L7,pass
P386,M3,night,L6,pass
P387,M2,night,L7,pass
P388,M1,night,L6,pass
P389,M2,day,L7,pass
P390,M2,night,L6,pass
P391,M2,night,L6,pass
P392,M1,day,L6,pass
P393,M1,night,L6,pass
P394,M2,night,L7,pass
P395,M1,night,L7,pass
P396,M2,night,L7,pass
P397,M3,day,L6,pass
P398,M2,night,L7,pass
P399,M3,day,L7,fail
P400,M1,night,L6,pass
