P5
160 128
255
 !!  ! !!""!!  !!!!!"$$%$&%"!  "$$&'((&%%%$'''$   $$"$! #%  !$%$"  !!  "!    !! "" !!!   !!! !"!"!"!!!"!!"!##$#$$#"!! !#$&&''&$#$$%'&%  !"""#$!!#  !#%$# #!   "!   ! "!!!!"! !    ! " !!! "!!"  ""!$$#%#"   "#%'('&%"%$%&%$! !! !""!#$#! " #%###"      " "!"!#""      ! !!" !      !""$###%#""  !!!%%%&'%$"""%&$$""! !" !###"%!!! ###"!!!  !! #####!    !  #"""!"!"" """""#!"!!  !""$$%&%$"!##%##!!"#""""!!   """  ! """"  !!!"""""#!!  !" ! !!""!!  "$""""$###" ! !!%"#%$#"!"!""" ! #$&&# !  !""!# "  "! !"!   """ "#"!!"      ! #!"!"" "!$"#"#$$#""!  !!"""#""!"!!!  !!#%&##!""%   !"!  ! "#!###"!#!""!" ! "#"""$!""$"$$$$$%%$$"!"!     ! !"!" ! !  !"#"#&#   !"   "" $!   !    !!"""$#"#""!!  !! ""!!"##"!#"""#%%$&''&&$$#! !!!   !$#$"$&%" ##%$$!"!  !  !#"" $"#"# "!!!!! "!!!!!  !!" !""#""##"!!"       "!"!"#$$$$##$%%&&('&%$$" #"   "$$###'$#!!$'&%'! "!"!"%%#"#$$#!!#"$""#!   !" !!#"!#!"####%" "!     "!#$##$#"$##%%&&'('''%$$! !   ! !"$$$%'&$""$&&# !  # !   "$%&##%&&$"""##"$##"      ! !"!""$#$"$#" !!      "   "##$$"##$$%$$%%('((&&#!     !!$%$$&&&%####$! !!"! !!"#" !""!#%%%$#""$"""#"""!!!#"#$$"#####""#!!!  ! !  "!$$$#$$"##$$$%$$&(''$$$      ###$%'%$!$#"#&&#%"# !!!  "$%&%#%##""$"!  !"!###$"#"$$"##""! !    !!   !!!#"#$#$$"#$$##%$%&'&&$%"   !  "&'&%%%$$##$ $&(&$"    #%&&&&$%!#"" !!!#""#!#"""#"#"#! "       !#"$#$"$######$%$$$'$#!!   !   "&%%%$%$$""! ""#"!$$ !! #$&&'%$"""!  !!!$"#"!###"##!"#!! !!      !    !""#$$##""""%$"$#%%$$$#! !"" "  !!    " !######""!!#%# "!"" $% !!  "$$&%&#!     !!!""!###"""!"!"!     !  !!!  !! !!"$"#$%#$"#""###$##$"#!"   !!"##" !! #!"!"#"##%$##"!"'&#"#!!"$ !" "!$! !"!#""        ! "!"!#"###"#!!! "!  ""  !   !""#"$#$#"#""#""##!""!"!  "!"$##"!!!"$#$#%'&&'%$!"#&(&## $$!" !$"!     !! !"!!!"#""$#"! "! ! !! !!  !! ! ! "!!#"$$##$###"""#""#" !    ! "#"%$$#""#"$#&&&)(&#"   !$%%  ##  '&!#! "#"    ! ! "!" !!!"""#""!! !!!""!!"  "# !"!""""#$%###""##"#!#"""       ! !#""######%&&&)(((%"! $#! ""$#""(&$#!"#"      !  !""! "# "##"#!#! !"!!!"!!!      !  "######"##"##""!!     !     ""##%#%&%%'%&'(&'$" "#!! $$#%#!'"#$!!%$"  !""!!!!    " !!!"   "" " !! "!  !!!!  !    !   !#"!$###"$""#"!!"!   ! !  ""&&%%'''&&'(''$! !#" #$&#%!#&$"# $ !"#"    #!!""# !!  " !""!!!!" !!!" "!!" !  !  !   !!!"!%!$"##$"!"""#!! !  !  !#$&&'''''((''&#! !"#"""&'$$$##$$!  #%"  !! !#"#""""""!!! !   !  ! !""#!""!   !  !  ! ! !"!#!""#"$$!"#!!!""      #$&&'(&'&&''(&%#"!!######'&&&"" #$"  #%#  !"  !  !""!# #"#"!! !   !!!"  ""      ! ""#"#!!$!$"#"$! ! ! !  $&)*('(&&%&'%%#! "#&&&&$##&$''#   ! #($"!#!!!!"$$$#"!!!!!     !!!!##"     !!!""! "#""!#!"!!! !!!   !$%'()''&%%%'&&##""$'*,(&%$!$&%$"# !$%"  ##!!  "$"#""#   "!  !!   ! "!  ! ! !! ! "!# !""!   ! "! !#&()'('%%%$&%##"!!!&))*+%#$#$&#%## !!!$%'""! !"!#"#"! "!!! ! !! !!!!!     ! !!""""! " !  $#(''%($"$&"$#"#"##$%'((#"######"!!!!$$%%!#! !"#!#"# " !"! !    !!   !!!    !"$%$%#$$###$##$$&#%#$&$%%&&" !"#!! #"""!&'&$# !" ! !!!! !!!"""##"!          "!       "!$"$#"""!# !"#$&&&%$##"$%$%$!""$"!""!!! $''&"! "$# ! "!""""#"###""#!  !!   !    !#!"###"! #%&&%&$$$!##"%$# ! "%$$##$&'&! !"$$$#!! "!""""#$##""#"    !"!!   !"!"""$#"!  "#%''%%%"!  !&$"!""#$#%#$  %'% #"##%" !!""##$$#$%$%$"!!!    ! "!  !  !!!###   !""#$&)&$  #"#%&$!!!##"%''# #""$$!! !"!"#%$%%%$##!  "    "!" !      !!!""#" ! ##&'$"" !"%&(&! !#!"#(%%" ##&$"" !"  !""##&&'%%$%$!!  !    "!   ! ! #"!! "!#!"""#%&'""   !$&''  %%#"&%& #%%%$!##!!!!!!""#%$&%'%%$"#   ! !!""!    !   !!! !  !!!"""""###"##%%##"""   %''% $$##$$"!!"$%&####"! !""!!"$%%$&$$""!!!!!   !! "!   "!  !! ! !!! !"""#"##$"#"$"$#$#""!!!"$%%!!"$' !! ! " ""$!"  ""#$"%$$$$#" "!   !  ! !#"    !! !!"  !!!"""##"#$%%"!!#!!! "##$$##! !!%&   ! !"""!  !""##$$%%###! !  ! !! #"!!!" !  !   !!!"!  !!!!#"###$""""#"   !! !#!# !   #('&#!"#  !!"! ! !#$#%#$""      !  !"" "!"!!!       !""""       ""!$#"%##"!!!!""$!!  !"! !#)'$!$!!    "#""!   !"#%%$!"!!    "!!!  !!"""$"!    !"#"####!  "!     !###"!!! #%'&& !!"!! !! !  ""#"! "$"$!""   " !"#"##!!     ""#"!#" !  #!#"!!   !"!!"!!   !"&''$"""! $"!"! ###"  ##$" !     !!   !"!!     ""###"#"$"!  !!#$$"!    " !!! !$%%"!#""&$! ! ""   "#!"   !  #!#"!     "$$$####"!!  !$!#$$#"  !!  ! !"#!  !##&% #  !   !""!   ! !! """ ! "$"##""##!" !!""#&##""  "" !"     #$$!!!"$$ ! "!#"   !"#!!   "#"""#!"""! !$##%##"#  !! "#! "#"! #!!#%'%%!  !  !"" "! !          !!##"" #"!!  "#%$%"" ! ! !!!""!  !"!!%%%&('!" !" !!!        !   !! """""!  ! !""##"!!     "!! !#""!    "##%$'" # !    !"              "!!""!!!   ! !! !#$%###!#! ! "! #$#!"""#$$ !"!!!!   "!" !  ! !      " ! !!!      $'(%%##!  !"#$# # "#"%&&# #!##!"   !"#$$#!!           !   !!!   !$$%%%# ! !" &$!#  ! !$#$! $''%!! !! !  !""$$$$#!       !     !"! !    #&'&$$!"!!"  ##!! %&#$ !"$$"$ #$%$!  !  ! #%%$&#""         !!!!!""!   #$'&$##"!""!"!!"&#!!" !"&&&+&%$!""$!# !"#!        ! "#%%%%&#!      ! !!"!!!"      "%(%#" !##!"#$$$&# #!#!#""))*)#!! #%""  !!  ! !  ##%$%&"#!           !    !!!!! "   "#$&$#!!!!!!!$$%%%$! !!""" #&$&*&!$&'&#! !!!   " "$%&%%# !    !  !"""  !!!     !###  ! !!"$"$$$ "#""  ###### $$&&##   "   !#$#$$#$#!"             !#"!!!   !! !   !" !#!"%" $  $!"  #!!#"!"$"! ! !  !!"  ! !!"%#%$!"!! !   ! !! !"#"!!  !!! !  ! "!#$"  !! """$"!  "##!       ! !#"!! "####"#!"!#!     !!!"##!#!   """#"   !"#!!! ! ! %"$#!  "#  ! !" !!!!"!!""$#$!"" !#"!!!!   !"!"!!!    " # !  "!! !!!   $! ! ## ! !" !!""# !  !""""#!"!!!! !   !!"!! !!! !! !  !"$##$# #""!!! ##$"   !    !!"# "###$#"!!!""  !   ! ! "!  !  !""""!!  !#"!#"#" % !!#!!#! !!  !! !""" #"#"!!   !   ! ! "!!    !  !!!!!! "! !"  !"  $  ""  ! !!#"""""!"!#"  "   !! "    "!!#!  !   !#! !"! !!!" ! "     ! !!!"#!" "            ! !!  "! !!  "" "!!  "  ! !  !!    !   !   !   !!!      " !"#""! !!   !      !   !!   !   !"!   !" !"!!         "     " !  ! !!   !!  !"          !!    !  !! ! !!!     !!   !  "  !   !       "    ! !!      "!  !           ! ! ! !  !! !  !!!   !!!   !!!!!!  "!!     !!!!   !!    !  !!  ! !   !  "     ! !    !       !!   ! !    !  !       !!!!!   "!"     !!          !!!"!    "!     !  !!   "  !!  !!   !   !     !     !     !  ! !  ! "     !    !! !! "   !!  !  !" !!   "   !!    ! !  !  !     ! !  ! !! !  !  !  ! ! ! !           !   "  !!!   !    ! ! ! !" !!       !!!! !!  !!!    !!   ! !      !  !   !!     !  !   !! "    !!!!!   !!   !! ! !! ! !! ! !  !         "!!!           !!!!!  !" !           ! ! !  !   " ! !!  ! ! ! ""   !  !! !      !!     ! !  """   !  !! !! !!  !  !!   !     !   !"  !!    !   !!  !     !!!! !  !!  !  " !!   !"!   ! !!!   !  !   !  "!      !  ! !"  !"    !  ! !  !  !     !    !!! !!  "  !"        !  ! !    !  !  ! ! !"   !     !!  ! !!        !! ! !  !!!! !       !     !  !!   !  "!         !  !!! !"" " !!!!!  !! "  !   !    "    !   !  !  !     " !!!  ! !!  !  !   !! ! ! !!      !    !  !!!   !!  !     !  !!!  !!   " !"  "  !        !   !!!  !!  !! !"    !!!   !     !!     !     !    !!  !   !    !!      "!   !    !!     !!  !!  !  !! !   !     "    ! !        !!          ! !! " !!        "!  ! !! "  !!  !!  !"  !!!!      ! !   " ! !!      !          !   !  !!      !! !    ! !!   !! !"  !  !!  ! !   !    !! !       !!     !!     !!!! !  !!"!!     !! ! !   ! "!" !! !  !  !! !  !!  !! !!      !!!!!!     !!    ! !  !  !      ! !   !  !       !! !!   ! !    ! " !!   " ! "!     !      !        " !! !   !"!  !  !!   !     !       ! !!! !!    "!  !!  !!  ! " !  ! "!   !       ! !"!  !  !"  !  ! ! "!  !! !!!  !    !! ! !    !  !  !  !  !!  !!  !  ! !!! ! !       !!     "  !   ! !!"!    !!!  ! !        !!    ""! ! !     !          "!  !     !  !! !!   ! !!  ! !  ! ! !"! !  !!!   ! !!!    !   !  ! !    "!!   !     " ! !!      ! ! !!    ! !!! ! !     !"!!  !!     !  ! !      ! !  !  !!   "  ! !   !! !!!   !   !  ! !  !     ! !! !! ! !!  !!       ! !   " !  !!! !   !!!           ! ! !!!     ! ! !  !!!  ! "            ! !   ! !   ! ! !      !   ! ! !!!!!! "!! !!!    ! !!!       !       !       !  !!      ! !" "   ! !! !    !!    "!    !! !! !!   ! !! !!   !   "  !!!!    !! !  ! !!  !!   ! !  " !     ! !    !!!" !  "   #   !   !    " !! ! ! !!!!!!! !   ! !    !   ! ! ! !!    ! ! "" !  !!    !!  !!        !    " !   ! !     !     !!"        "!!         !!!  !    !"    ! "!!  !!    !"" !! !  !!!  !   "  !   !! "     ! ! !    ! !!      ! ! !   !!! !!!  ! !  !!! !     ! !!!!  !    !   !  !"      ! !! " !!"!!    !!  ! !!          !   ! ! !   ! !  ! ! !  !"       !! !   !     ! !  !! ! "!  !  ! "  !! ! !! " !!  !  !  !! !   !!! !  " ! ! ! !   !  !    !"  !  !! ! !       !!! !    !  !!  !!         !  !     !!! !  !""! !   !!!        !  !   " !!  !  !! !   !  !    !    ! !!! !!!!  !   ! !!  !! !  !!   "  !        !  !"!!      ! !  ! ! "!  !  !!  !   !     !!!! !!          ! !      !   ! !  !!  !    !  !    !   ! !!! !  !     !!  !    "    !"  !!   ! !    !  !   !! !" !!""! !"" !!      !         !      !!!  !! !!   !     !     !!!!  "!         !  ! !  !! #"!!!!!   !!! !  !! "    !      !  "   !  !    !! !     !!  " !!!!! ! !       !!     !  !  !!!   !"!! !     "     !!     !     "  !!   ! !           !!     !     !!   !!!!              !! ! !    # ! !  !    !   !  "      !! !    !!   "   ! !      !      !! !! ! !     "    !    !  !     "  ! !!"!     !     !    !!   !   !  !!           ! ! ! !!   !   !!!  ! !   !  ! !!   "! ! "!  !! !  ! " ! !  ! !      !!   ! !  !!!!!    ! !      ! ! "    "    !         "  !"   ! !! !! !"!    !! ! !!  !"   !!!!    !!   ! "!  !  !   !       !  "! !!"!!        " !!    ! !     !   !   !!      !!      !    !  !!!    !!!  !  !  !   !! ! "     !   !    "! !  " !!! "   !! ! ! !!      !   !  ! !!          !"    !    !   !   !    !  !    !!!   !   !!!!    ! !   !  "   ! !!! !!!  ! ! !  ! !!!  ! !      !  ! !        !!       !  !       !      !             "  !!    !    !  !   !!  ! " !!    !    !      !  ! !!         !   !    "   "!  !"    !!     ! !!!!   "   !  !" !   ! !!!!     ! !"!  ! !!!  !  !       !   !      !       !!! !   !! !!    ! !!"!!"! !! "!!   !!!  !   !    !          !     !  !  ! !  ! !     !!   !  !          !! !!"     !     ! ! !   !!     !  "  "! !   !   ! !        !!!      ! ! !" !!!  ! !       !!     ! "!  ! !       "! !   !     !!!  ! !     !"!!!   !     ! !!!!!     !!      !! !    !! ! !  !"!      !!    " ! !  ! !      "!        !!!      ! !  !   !!!!!   ! ! ! !!  !   ! "!  !!   ! !" !!  !!  !    ! !       !"! ! !   !    !       ! !  !  ! !! ! !  !    !  !        !        !  ! !   !"! !!  ! !! !!  "        !       !  !  !     "!!! !         !  !!  ! ! ! ! !  "    !  !! !!"  "  !    !!"   !   "  !!     !!  !     !  !! !! !  ! ! " !!   !   ! !  !  !!   !"! !!      !!   ! !! !     !   "!  "  !" ! !!!!   !  !   !  !! !!!   !   ! !  !!!  !!  !!!  ! !!! !  !      !! !  ! "    !  !  !  !""  !!   !    !   !!!  !!!! !    !!"! ! !   !  ! !!    !! !!     ! !      !! !  !      ! !!    #!!" !      !  !    !      !! !!    !!"  ! ! "! !    !!       !!!   !    !!    !  !  !  ! "!! !    !  ! !        !!!  !  !  "!"!     !  !!    !  !     !    !    ! "!   !"!!         !    !  ! ! !  !"!       !    ""     !!      !!!!   !!!   ! !   ! " !! ! !  !      !!   !  ""!!       !   !   !    !   !! !  !    !  !!  ! !!  !  !  !   "            ! !!! !!  ! !  !!! ! !    !  !!! !"   !!! !   !    ! ! !    ! ! !" !   !        !  ! ! ""  !!!    !!     ! !"     !  !    !!!  !"  !   "!!    !!! ! "  " !!  " !!   !"  !  ! !     ! !!!"! !    !! !!! ! !"    !!  !   !!    ! !!!   "!! !      ! !   !!  ! !     !      !! ! ! !!   !    !  !     !!!!    " !   "        !   !!"    "  !     ! !    !    !!!  !  !  "     !"!""  !   !"    !!!! ! !    !!   !!!!! !    !    !!   ""   "! !"    !!    !!!!! !" ! ! # !        !!    !!   !   ! !!  "!"!!! !!  !  !  ! !  ! ! !   "!   !!!  !!!    !    !!    !! ! ! " ! !                !     " !          !!!! !    ! !  !     " !    !!!  !!!!!" ! !        !      "!       ! !" !      !       !! !  !    !!   !   !!! ! " "!  !   !"!!  !     ! ! !   !   !! !  !!! !                 ! ! !   !!!   !! !#     ! !! !      !! !!! !    !     !! ! !    !!       !   !!! ! ! !         !  !! ! "!  "  ! ! !   !" ! !"!    !!!  ! !!    " !!  !! !! ! ! !      !!   !! ! !!   !      "!!      "         ! !!! !  !! !  !!   "!  !         !! ! "!         "  !     !  !   ! !!  ! !! !         !    !  ! !!  !  ! ! !!! !!       "!    ! ! !    ! ! !! !           !    !  !!"      !   !  "! !! !  !  !  !!   "!    ! ! ! !!!  ! ! ! !!!!!  !!   !!   " """!    ! !  ! !   !   !        !   !!!! !!!!  !    !! ! ! !  "!!  !   ! !  !" !!        !  !  !!! !   !!!"  ! ! ! ! !   !  "! !      !! !    ! !! !!!!"!     ! !!  "!! "! ! !   !   "    !  "!!!       !    !!! !    !  !!! !  !  !   !     !! !!      "!!! !         !        ! !   !      !      !#    !    !   !   !!  !  !  ! !!! ! !"   "!!!!!!  !    ! !  !   !!   ! !   !"   !  ! !"      !  !!!     !  "  !! !    !   !!! !  !  !" !  !!  !!         !  !  !!!  "!! !      "      !" !        ! !  !!!"!  ! ""   !        ! !! ! !  ! ! ! ! !    ! !       !"!  ! "!      !  !  !  ! ! !  !  !      "    !!   ! ! !!! !   ! !      !!!      !!   ! !   !!  !!! "! ! !     !!    !   !!!    !  "! !! ! " !!!!!    !!"     !!    ! !  !"      !!! !!    ! !! " !    " !  !    ! "       !   !      !   !   "!! !!     !!  