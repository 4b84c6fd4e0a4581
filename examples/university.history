# Fifteen years of a small university's web site.
2009-09-01 publish /botany "Botany"
2009-09-01 publish /botany/staff "Botany staff"
2009-09-01 publish /botany/courses "Botany courses"
2009-09-01 publish /botany/garden "Botanic garden"
2009-09-01 publish /botany/herbarium "Herbarium"
2009-09-01 publish /zoology "Zoology"
2009-09-01 publish /zoology/staff "Zoology staff"
2009-09-01 publish /zoology/museum "Zoology museum"
2009-09-01 publish /computing "Computer Science"
2009-09-01 publish /computing/admissions "Computer Science admissions"
2009-09-01 publish /classics "Classics"

2011-08-15 move /computing /cs
2012-08-20 move /botany /plants
2013-01-07 move /plants/garden /garden
2014-09-01 move /cs /informatics

# A new department asks for the short address that Informatics gave up.
2016-09-05 publish /cs "Cultural Studies" reuse
2016-09-05 publish /cs/admissions "Cultural Studies admissions" reuse

# Plant Sciences and Zoology become one school, with one list of staff.
2018-08-01 move /zoology /biology
2018-08-01 merge /plants /biology
2020-06-30 retire /biology/herbarium

# Classics tries a new name, takes its old one back, and closes.
2021-09-01 move /classics /antiquity
2022-09-01 move /antiquity /classics
2024-07-31 retire /classics
