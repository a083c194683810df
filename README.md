# Table with changing columns

An HTTP service for shared tables that accepts rows written under old column layouts.
