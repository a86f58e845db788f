id,name,sex,type,family,own_adult,sharing,roommate,arrives,departs
T01,张伟,M,adult,B101,,known,,,
T02,李娜,F,adult,B101,,known,,,
T03,张小雨,F,child,B101,T02,,,,
T04,王芳,F,adult,,,anyone,,,
T05,刘洋,F,adult,,,anyone,,,
T06,陈静,F,adult,,,anyone,,,
T07,杨丽,F,adult,,,anyone,,,
T08,赵磊,M,adult,,,known,T09,,
T09,黄强,M,adult,,,known,T08,,
T10,周敏,F,adult,,,single,,2027-04-03,2027-04-09
