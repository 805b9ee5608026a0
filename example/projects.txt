# Advisory poll on capital projects
1 Repair the town hall roof
2 Dredge the mill pond
3 Add a children's room to the library
4 Build a sidewalk on School Street
5 Restore the bandstand
