wwwwwaawwwaSasaSSSADDDDSDSDS
AAAWWAWAwwDwdwdSSaSaSasaDDDDDSDS
wwawawawawaadsDsDSDSDSDS
WWWAWAWAWAWAAWsddsdSSSDSDSDS
awwaawawawawdsssaDDDDSDSDS
wawawawawawawassDsDDDSDSDSDS
wwwawawawawaawssssDDDSDSDSDS
wwwwwaawwawaSaaSdSDSDSDSDSDS
wawawawawawawawawawawawaddddsdsdSSSSdSDSDSDSDSDs
wwwwwaawwwawawwwaaaaadsdsdSSSSdSDSDSDSDSDS
wawawawawawawawawadddSSddddwdddddwdwdssssSSASASAassa
wwwwawawawaaawwSSSdSDSDSDSDSDS
