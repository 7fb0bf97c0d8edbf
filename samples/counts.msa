#FORMAT      : EMSA/MAS Spectral Data File
#VERSION     : 1.0
#TITLE       : Nickel oxide, grain 4
#DATE        : 06-JAN-2027
#TIME        : 09:30
#OWNER       : Microscopy Lab
#NPOINTS     : 6.
#NCOLUMNS    : 4.
#XUNITS      : eV
#YUNITS      : counts
#DATATYPE    : Y
#XPERCHAN    : 0.1
#OFFSET      : 531.8
#BEAMKV   -kV: 120.0
##STAGE      : holder "B"
#SPECTRUM    : Spectral Data Starts Here
4066., 3996., 5015., 7809.,
6694., 5034.,
#ENDOFDATA   : 
