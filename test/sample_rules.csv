name,layer,attribute,value,setback_m
flood,flood,FLD_ZONE,AE,
pipe,pipelines,,,15
well,wells,,,30
