id,given_name,family_name,sex,birth_date,birthplace,mother,father
B1,Ivan,Petrov,M,2020-12-27,Westby,Ada Kral,Luis Petrov
B2,Ivan,Petrow,M,2020-12-27,Westby,Ada Kral,Luis Petrov
B3,,Berg,F,2019-03-04,Northam,Eva Lind,Olof Berg
B4,,Berg,F,2019-03-04,Northam,Eva Lind,Olof Berg
B5,Ella,Moss,F,2019-01-24,Northam,Rosa Vidal,Anton Moss
B6,Ella,Moss,F,2019-01-24,General Hospital,Rosa Moss,Anton Moss
