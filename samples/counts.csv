#FORMAT      ,: EMSA/MAS Spectral Data File
#VERSION     ,: 1.0
#TITLE       ,": Nickel oxide, grain 4"
#DATE        ,: 06-JAN-2027
#TIME        ,: 09:30
#OWNER       ,: Microscopy Lab
#NPOINTS     ,: 6.
#NCOLUMNS    ,: 4.
#XUNITS      ,: eV
#YUNITS      ,: counts
#DATATYPE    ,: Y
#XPERCHAN    ,: 0.1
#OFFSET      ,: 531.8
#BEAMKV   -kV,: 120.0
##STAGE      ,": holder ""B"""
energy,count
531.8,4066.
531.9,3996.
532.0,5015.
532.1,7809.
532.2,6694.
532.3,5034.
