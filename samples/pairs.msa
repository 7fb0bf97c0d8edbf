#FORMAT      : EMSA/MAS Spectral Data File
#VERSION     : 1.0
#TITLE       : Copper grid
#DATE        : 06-JAN-2027
#TIME        : 09:30
#OWNER       : Microscopy Lab
#NPOINTS     : 4
#NCOLUMNS    : 1
#XUNITS      : eV
#YUNITS      : counts
#DATATYPE    : XY
#XPERCHAN    : 10
#OFFSET      : 8020
#SIGNALTYPE  : EDS
#SPECTRUM    : Spectral Data Starts Here
8020.0, 112
8030.0, 968
8040.5, 1.204E+03
8050.0, 431
#ENDOFDATA   : 
