eV,Net
531.9,12.5
532.0,1031.0
532.1,3825.5
532.2,2710.0
