train,trip
5201,95102
5201,97013
5201,97026
5201,97033
5201,97038
5201,97057
5201,97058
5201,97067
5201,97072
5201,97089
5201,97094
5201,97100
5201,97101
5202,97002
5202,97011
5202,97020
5202,97031
5202,97032
5202,97049
5202,97044
5202,95119
5202,97060
5202,97069
5203,97008
5203,97009
5203,97022
5203,97041
5203,97036
5203,95115
5203,97052
5203,97063
5203,97066
5203,97071
5203,97076
5203,97093
5203,97096
5203,97106
5203,97105
5204,97003
5204,97012
5204,95105
5204,97024
5204,97039
5204,97048
5204,95123
5204,97068
5204,97079
5204,97082
5204,97097
5204,97110
5204,95145
5205,97001
5205,97014
5205,97023
5205,97030
5205,97045
5205,97050
5205,97061
5205,97062
5205,97075
5205,97080
5205,97091
5205,97088
5205,97098
5206,97010
5206,97019
5206,97025
5206,95118
5206,97047
5206,97055
5206,97054
5206,97065
5206,95134
5206,97083
5206,97092
5206,95141
5207,97006
5207,97007
5207,97017
5207,95112
5207,97035
5207,97040
5207,95125
5207,97070
5207,97085
5207,97090
5207,97108
5207,95143
5208,97005
5208,97016
5208,97021
5208,97028
5208,97043
5208,97042
5208,97051
5208,97064
5208,97077
5208,97084
5208,95137
5208,97104
5208,97107
5209,97004
5209,95103
5209,95110
5209,97029
5209,97037
5209,95120
5209,97059
5209,97056
5209,95129
5209,95132
5209,97081
5209,97086
5209,97102
5209,97103
5210,95104
5210,97015
5210,97018
5210,97027
5210,97034
5210,97053
5210,97046
5210,95121
5210,95128
5210,97073
5210,97078
5210,97095
5210,97099
5210,95142
5301,95106
5301,95107
5301,95114
5301,95111
5301,95122
5301,95117
5301,95126
5301,95131
5301,95136
5301,95135
5301,95140
5302,95101
5302,95108
5302,95109
5302,95116
5302,95113
5302,95124
5302,95127
5302,95130
5302,95133
5302,95138
5302,95139
