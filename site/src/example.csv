Number,Dig,Layer,Square,Box,Rack,Shelf,Clay,Form,Part,Diameter,Share,Joins,Probably with,Note
K62.1,Kastri 1962,II,D6,1,C,1,Red slip,,Body,,,K87.13,,
K62.2,Kastri 1962,II,C4,1,C,1,Gray burnished,Bowl,Rim,18,12.5,,K62.15,
K62.3,Kastri 1962,II,D6,1,C,1,Red slip,,Rim,34,7.5,,,"Wave band, like the krater."
K62.4,Kastri 1962,II,E5,2,A,1,Red slip,,Body,,,K87.10;K24.27,,
K62.5,Kastri 1962,II,C6,2,A,1,Gray burnished,,Body,,,,,
K62.6,Kastri 1962,II,E5,1,C,1,Buff sandy,,Body,,,,,
K62.7,Kastri 1962,II,E6,2,A,1,Gray burnished,,Rim,18,15,K62.2;K62.5,,
K62.8,Kastri 1962,II,D6,2,A,1,Red slip,,Body,,,,,
K62.9,Kastri 1962,III,C4,4,B,3,Red slip,,Body,,,K62.4,,
K62.10,Kastri 1962,III,C4,4,B,3,Orange coarse,,Body,,,,,
K62.11,Kastri 1962,III,C4,3,A,1,Red slip,Krater,Rim,34,11,K87.21;K62.4,,
K62.12,Kastri 1962,III,E4,3,A,1,Gray burnished,,Rim,18,10,,,
K62.13,Kastri 1962,III,C6,3,A,1,Orange coarse,,Body,,,,,
K62.14,Kastri 1962,III,E4,4,B,3,Red slip,Krater,Rim,34,14,K62.11;K62.9,,Krater. Painted wave band under the lip.
K62.15,Kastri 1962,III,D5,4,B,3,Gray burnished,Bowl,Rim,19,20,K62.19,,
K62.16,Kastri 1962,III,C4,4,B,3,Black gloss,,Body,,,K87.18,,
K62.17,Kastri 1962,III,D5,3,A,1,Buff sandy,Jug,Rim,12,20,,,
K62.18,Kastri 1962,III,E5,4,B,3,Buff sandy,Bowl,Rim,30,7.5,,,
K62.19,Kastri 1962,III,C3,3,A,1,Gray burnished,,Body,,,,,
K87.1,Kastri 1987,104,D6,12,C,2,Red slip,,Body,,,K87.13,K87.4,
K87.2,Kastri 1987,104,D6,12,C,2,Orange coarse,,Base,,,,,
K87.3,Kastri 1987,104,D3,12,C,2,Gray burnished,,Body,,,K87.8,,
K87.4,Kastri 1987,104,D6,11,A,2,Red slip,,Handle,,,,,Same slip and wall thickness as the krater.
K87.5,Kastri 1987,104,C4,11,A,2,Gray burnished,,Rim,16,17.5,K87.3,,
K87.6,Kastri 1987,104,C4,12,C,2,Buff sandy,,Rim,12,22.5,,,
K87.7,Kastri 1987,104,D4,12,C,2,Red slip,Bowl,Rim,20,15,,,
K87.8,Kastri 1987,104,C5,11,A,2,Gray burnished,,Body,,,,K24.5,
K87.9,Kastri 1987,104,E3,11,A,2,Buff sandy,,Handle,,,,,
K87.10,Kastri 1987,117,C3,14,B,1,Red slip,,Body,,,K24.18,,
K87.11,Kastri 1987,117,E4,13,A,3,Buff sandy,Amphora,Rim,12,55,,,
K87.12,Kastri 1987,117,E3,13,A,3,Red slip,,Rim,35,9,K24.18,,
K87.13,Kastri 1987,117,D3,13,A,3,Red slip,,Body,,,,,
K87.14,Kastri 1987,117,C4,13,A,3,Buff sandy,,Neck,,,K87.19;K87.20,,
K87.15,Kastri 1987,117,E6,14,B,1,Buff sandy,Amphora,Rim,12,40,K87.6;K87.14,,
K87.16,Kastri 1987,117,C5,14,B,1,Black gloss,,Rim,22,12.5,K87.22,,
K87.17,Kastri 1987,117,D5,14,B,1,Gray burnished,,Body,,,,,
K87.18,Kastri 1987,117,D3,14,B,1,Black gloss,Plate,Base,,,,,Fish plate.
K87.19,Kastri 1987,117,C6,14,B,1,Buff sandy,Amphora,Handle,,,,,"Amphora handle, stamped with a rosette."
K87.20,Kastri 1987,117,D6,13,A,3,Buff sandy,,Body,,,,K24.16,
K87.21,Kastri 1987,117,D5,14,B,1,Red slip,Krater,Rim,34,17.5,K87.12;K87.10,,
K87.22,Kastri 1987,117,C4,13,A,3,Black gloss,Plate,Rim,22,25,K62.16,,
K87.23,Kastri 1987,117,C5,13,A,3,Orange coarse,Jar,Rim,32,10,,,
K24.1,Kastri 2024,2003,E5,21,B,1,Black gloss,Bowl,Rim,22,7.5,,,
K24.2,Kastri 2024,2003,D4,21,B,1,Buff sandy,,Body,,,,,Slip worn away?
K24.3,Kastri 2024,2003,E3,22,A,2,Gray burnished,,Rim,26,10,K24.5,,
K24.4,Kastri 2024,2003,C5,21,B,1,Red slip,,Rim,20,10,,,
K24.5,Kastri 2024,2003,C3,21,B,1,Gray burnished,,Body,,,,,Similar burnishing strokes. Matched from a photograph.
K24.6,Kastri 2024,2003,E5,22,A,2,Red slip,,Rim chip,,,,,
K24.7,Kastri 2024,2003,E3,22,A,2,Red slip,,Body,,,,K24.2,
K24.8,Kastri 2024,2003,E5,22,A,2,Red slip,Bowl,Rim,20,20,K24.4;K24.7,,
K24.9,Kastri 2024,2011,E5,23,B,2,Orange coarse,Cooking pot,Rim,24,30,K24.12;K24.25,,Cooking pot. Sooted outside.
K24.10,Kastri 2024,2011,C5,24,C,1,Buff sandy,,Base,,,,,
K24.11,Kastri 2024,2011,C5,23,B,2,Orange coarse,,Rim,24,15,,,
K24.12,Kastri 2024,2011,E4,24,C,1,Orange coarse,Cooking pot,Rim,24,27.5,K24.17,,
K24.13,Kastri 2024,2011,E4,24,C,1,Orange coarse,Jug,Rim,16,22.5,,,
K24.14,Kastri 2024,2011,C6,23,B,2,Orange coarse,,Body,,,,,
K24.15,Kastri 2024,2011,E4,23,B,2,Red slip,,Rim,34,10,K87.4,,
K24.16,Kastri 2024,2011,C6,24,C,1,Buff sandy,,Body,,,K24.22,,
K24.17,Kastri 2024,2011,D3,24,C,1,Orange coarse,,Body,,,K62.13,,
K24.18,Kastri 2024,2011,C5,24,C,1,Red slip,,Body,,,K62.1,,
K24.19,Kastri 2024,2011,D5,24,C,1,Orange coarse,Cooking pot,Rim,25,20,K24.14,,
K24.20,Kastri 2024,2011,C5,24,C,1,Black gloss,,Body,,,,,
K24.21,Kastri 2024,2011,D5,24,C,1,Red slip,Krater,Rim,34,12,K24.15;K62.1,,
K24.22,Kastri 2024,2011,D3,23,B,2,Buff sandy,,Body,,,K24.10,,
K24.23,Kastri 2024,2011,C3,23,B,2,Orange coarse,Cooking pot,Rim,24,32.5,K24.19;K24.26,,
K24.24,Kastri 2024,2011,C6,23,B,2,Gray burnished,Bowl,Rim,22,12.5,,,
K24.25,Kastri 2024,2011,C5,23,B,2,Orange coarse,,Body,,,K24.17,,
K24.26,Kastri 2024,2011,C6,24,C,1,Orange coarse,,Handle,,,,,
K24.27,Kastri 2024,2011,E3,23,B,2,Red slip,Krater,Base,,,K87.13,,"Ring foot, worn smooth."
K24.28,Kastri 2024,2026,F2,26,B,2,Black gloss,Cup,Base,,,K24.33;K24.30,,Drinking cup. Two letters scratched under the foot.
K24.29,Kastri 2024,2026,F2,26,B,2,Black gloss,,Body,,,,,
K24.30,Kastri 2024,2026,F2,25,C,3,Black gloss,,Body,,,,,
K24.31,Kastri 2024,2026,F2,26,B,2,Black gloss,,Rim,14,10,,,
K24.32,Kastri 2024,2026,F2,26,B,2,Black gloss,Cup,Rim,14,35,K24.37;K24.36;K24.34;K24.30,,
K24.33,Kastri 2024,2026,F2,26,B,2,Black gloss,,Body,,,,,
K24.34,Kastri 2024,2026,F2,26,B,2,Black gloss,,Body,,,K24.28,,
K24.35,Kastri 2024,2026,F2,25,C,3,Buff sandy,,Body,,,K24.42,,
K24.36,Kastri 2024,2026,F2,25,C,3,Black gloss,,Rim,14,15,K24.33,,
K24.37,Kastri 2024,2026,F2,25,C,3,Black gloss,,Rim,14,22.5,K24.43;K24.41,,
K24.38,Kastri 2024,2026,F2,25,C,3,Red slip,,Rim,28,5,,,
K24.39,Kastri 2024,2026,F2,25,C,3,Buff sandy,Jar,Base,,,K24.40;K24.35,,"Water jar, lost down the well."
K24.40,Kastri 2024,2026,F2,26,B,2,Buff sandy,,Body,,,K24.35,,
K24.41,Kastri 2024,2026,F2,25,C,3,Black gloss,,Handle,,,,,
K24.42,Kastri 2024,2026,F2,26,B,2,Buff sandy,,Body,,,,,
K24.43,Kastri 2024,2026,F2,26,B,2,Black gloss,Cup,Rim,14,27.5,K24.36;K24.44;K24.29,,
K24.44,Kastri 2024,2026,F2,25,C,3,Black gloss,,Body,,,K24.28;K24.29,,
